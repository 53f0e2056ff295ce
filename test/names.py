#!/usr/bin/env python3
"""Checks how people's names, and the text around them, read in Chromium."""
from chromium import expect_equal, running

# Each line of text in an element, with its letters as they're stored and as they fall from left to right.
LINES = r"""selector => {
  const blockOf = it => getComputedStyle(it).display == 'inline' ? blockOf(it.parentElement) : it
  const walker = document.createTreeWalker(document.querySelector(selector), NodeFilter.SHOW_TEXT)
  const lines = [], range = new Range()
  while (walker.nextNode()) {
    const node = walker.currentNode, block = blockOf(node.parentElement)
    for (const {0: letter, index} of node.data.matchAll(/[^\p{Cf}\p{M}]/gu)) {
      range.setStart(node, index)
      range.setEnd(node, index + letter.length)
      const box = range.getBoundingClientRect(), middle = box.y + box.height / 2
      if (box.width == 0) continue
      let line = lines.find(it => it.block == block && Math.abs(it.middle - middle) < box.height / 2)
      if (!line) lines.push(line = {block, middle, letters: []})
      line.letters.push({letter, x: box.x + box.width / 2})
    }
  }
  const text = letters => letters.map(it => it.letter).join('')
  return lines.map(it => [text(it.letters), text(it.letters.sort((a, b) => a.x - b.x))])
}"""

DUCK_IN_22, DUCK_IN_20 = [0, 8, 16, 11, 12, 20, 17], [0, 6, 14, 9, 10, 18, 15]


def left_to_right(tab, selector):
    return [painted for _, painted in tab.run(LINES, selector)]


def check_people_screen(office, mallory):
    for name, painted in [("Odile (odile@example.com)\u202e", "Odile (odile@example.com)"), ("مريم", "مريم"[::-1])]:
        mallory.rename(name)
        office.visit("/people", showing="mallory@example.com")
        lines = left_to_right(office, "li:has([aria-label='Make mallory@example.com admin']) > div")
        expect_equal(lines, [painted, "mallory@example.com", "cook"])
        expect_equal(mallory.call("account/my_name"), name)


def check_card(kitchen, bo):
    bo.rename("Bo\u202e")
    kitchen.visit("/", showing="Class best")
    expect_equal(left_to_right(kitchen, ".class-best"), ["Class best: 20 min, by Bo and 1 other"])


with running() as (admin, open_tab):
    names = ["Ann", "Bo", "Cy", "Odile", "Mallory"]
    ann, bo, cy, odile, mallory = [admin.invite(name, f"{name.lower()}@example.com") for name in names]
    duck = admin.duck_sample()
    for cook, plan in [(ann, DUCK_IN_22), (bo, DUCK_IN_20), (cy, DUCK_IN_20)]:
        cook.hand_in(duck, plan)
    office, kitchen = open_tab(admin), open_tab(ann)
    check_people_screen(office, mallory)
    check_card(kitchen, bo)
