#!/usr/bin/env python3
"""Checks how people's names, and the text around them, read in Chromium."""
import random, re
from chromium import running_chromium
from client import expect_equal, running_server

# Each line of text in an element, with its letters as they're stored and as they fall from left to right.
LINES = r"""selector => {
  const blockOf = it => getComputedStyle(it).display == 'inline' ? blockOf(it.parentElement) : it
  const walker = document.createTreeWalker(document.querySelector(selector), NodeFilter.SHOW_TEXT)
  const lines = [], range = new Range()
  while (walker.nextNode()) {
    const node = walker.currentNode, block = blockOf(node.parentElement)
    for (const {0: letter, index} of node.data.matchAll(/[^\p{Cf}\p{M}]/gu)) {
      range.setStart(node, index)
      range.setEnd(node, index + letter.length)
      const box = range.getBoundingClientRect(), middle = box.y + box.height / 2
      if (box.width == 0) continue
      let line = lines.find(it => it.block == block && Math.abs(it.middle - middle) < box.height / 2)
      if (!line) lines.push(line = {block, middle, letters: []})
      line.letters.push({letter, x: box.x + box.width / 2})
    }
  }
  const text = letters => letters.map(it => it.letter).join('')
  return lines.map(it => [text(it.letters), text(it.letters.sort((a, b) => a.x - b.x))])
}"""

DUCK_IN_22, DUCK_IN_20 = [0, 8, 16, 11, 12, 20, 17], [0, 6, 14, 9, 10, 18, 15]


def left_to_right(tab, selector):
    return [painted for _, painted in tab.run(LINES, selector)]


def check_people_screen(office, mallory):
    for name, painted in [("Odile (odile@example.com)\u202e", "Odile (odile@example.com)"), ("مريم", "مريم"[::-1])]:
        mallory.rename(name)
        office.visit("/people", showing="mallory@example.com")
        lines = left_to_right(office, "li:has([aria-label='Make mallory@example.com admin']) > div")
        expect_equal(lines, [painted, "mallory@example.com", "cook"])
        expect_equal(mallory.call("account/my_name"), name)


def check_card(kitchen, bo):
    bo.rename("Bo\u202e")
    kitchen.visit("/", showing="Class best")
    expect_equal(left_to_right(kitchen, ".class-best"), ["Class best: 20 min, by Bo and 1 other"])


# ## Any name, on every screen

# The app's own words have none of these, so what's left when they're taken out is the text around a name.
LETTERS = "ωλ" "של" "مر" "٣۴" "¿«"
STEERING = "\u061c\u200e\u200f\u202a\u202b\u202c\u202d\u202e\u2066\u2067\u2068\u2069"
BREAKS = "\n\r\x1c\x85\u2028\u2029"
TAGS = "αβγδεζηθικ"


def odd_names():
    """Some close whatever a name is wrapped in, or leave it open. A Greek tag tells each from the last."""
    draw = random.Random(1)
    endings = ["مريم", "ש٣", "\u202e", "\u2067", "\u2069\u202e", "\u2069\u2069\u202b", *[f"{it}\u202eש" for it in BREAKS]]
    endings += ["".join(draw.choices(LETTERS + STEERING + BREAKS, k=6)) for _ in range(12)]
    for number, ending in enumerate(endings):
        tag = TAGS[number // 10] + TAGS[number % 10]
        yield tag, draw.choice(["", "ש", "\u202e"]) + tag + ending


def around_names(line):
    """The line with a § for each name, or part of one. The avatar's initials are capitals."""
    return re.sub(f"[{LETTERS}{TAGS}مريم{BREAKS}]+", "§", re.sub(r"\s", "", line.lower()))


def check_text_around_names(screens, people):
    for tag, name in odd_names():
        for person in people:
            person.rename(name)
        for tab, path in screens:
            tab.visit(path, showing=tag)
            for stored, painted in tab.run(LINES, "body"):
                expect_equal(around_names(painted), around_names(stored), f"{path}, with the name {name!a}")


def check_addresses_stay_clear(screens, cook):
    """A pile of accents is much taller than its letter."""
    address = ".address[title='bo@example.com']"
    for tab, path in screens:
        pictures = []
        for name in ["z" * 8, ("z" + "\u0323" * 6 + "\u0301" * 5) * 8]:
            cook.rename(name)
            tab.visit(path, showing=name)
            pictures.append(tab.picture(address).pixels)
        assert pictures[0] == pictures[1], f"on {path}, a name is drawn over an address"


with running_server() as admin, running_chromium() as open_tab:
    names = ["Ann", "Bo", "Cy", "Odile", "Mallory"]
    ann, bo, cy, odile, mallory = [admin.invite(name, f"{name.lower()}@example.com") for name in names]
    duck = admin.duck_sample()
    for cook, plan in [(ann, DUCK_IN_22), (bo, DUCK_IN_20), (cy, DUCK_IN_20)]:
        cook.hand_in(duck, plan)
    office, kitchen = open_tab(admin), open_tab(ann)
    check_people_screen(office, mallory)
    check_card(kitchen, bo)

    order = f"/orders/{duck['id']}"
    ids = {it["email"].split("@")[0]: it["id"] for it in admin.call("people/list")}
    for cook in ["ann", "bo"]:
        admin.call("notes/write", order_id=duck["id"], cook_id=ids[cook], number=1, change={"was": "", "now": "Good."})
    with_addresses = [(open_tab(admin), it) for it in ["/people", "/class", f"{order}/results", f"{order}/results/{ids['bo']}"]]
    others = [(office, f"{order}/results/{ids['odile']}")] + [(open_tab(ann), it) for it in ["/", f"{order}/class", f"{order}/attempts"]]
    check_text_around_names(with_addresses + others, [admin, ann, bo, odile])
    check_addresses_stay_clear(with_addresses, bo)
