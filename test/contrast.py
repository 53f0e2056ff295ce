#!/usr/bin/env python3
"""Checks the timeline's pixels with the browser's colors forced, as they are in a contrast theme."""
import math
from chromium import Box, running_chromium
from client import expect_equal, running_server, ticket_of

UNLIKE = 40  # Two colors that are this far apart, in red, green and blue of 0 to 255, are easily told apart.


class Drawing:
    """The timeline as it's painted, without its figures."""

    def __init__(self, tab):
        tab.run("() => document.querySelectorAll('.lane span').forEach(it => it.style.visibility = 'hidden')")
        self.tab, self.picture = tab, tab.picture(".timeline")
        [legend] = tab.boxes(".legend")
        self.paper = self.picture.rows(Box(legend.left, legend.top + 4, legend.left + 1, legend.top + 5))[0][0]
        kinds = tab.run("() => [...document.querySelectorAll('.legend i')].map(it => it.classList[0])")
        self.swatches = dict(zip(kinds, tab.boxes(".legend i")))

    def stands_out(self, box):
        """More of it differs sharply from the paper than a grid line would."""
        pixels = sum(self.picture.rows(box), [])
        return sum(math.dist(it, self.paper) > 3 * UNLIKE for it in pixels) > len(pixels) / 20

    def fill(self, box):
        """The average color along its middle."""
        middle = (box.top + box.bottom) // 2
        pixels = sum(self.picture.rows(Box(box.left + 3, middle - 2, box.right - 3, middle + 2)), [])
        return [sum(channel) / len(pixels) for channel in zip(*pixels)]

    def looks_like(self, box):
        """The swatches that could be taken for it."""
        if not self.stands_out(box):
            return []
        return [kind for kind, it in self.swatches.items() if math.dist(self.fill(box), self.fill(it)) < UNLIKE]

    def at(self, line, start, end, minutes):
        """The middle of these minutes on a line, counting the axis as line 0."""
        lane = self.tab.boxes(".lane")[line]
        left, right = [round(lane.left + (lane.right - lane.left) * it / minutes) for it in (start, end)]
        middle = (lane.top + lane.bottom) // 2
        return Box(left, middle - 6, right, middle + 6)


def check_chicken_and_greens(tab, order):
    tab.visit(f"/orders/{order['id']}", showing="Greens")
    tab.enter_plan(order, [0, 46])
    drawing = Drawing(tab)
    spans = [(2, 0, 50), (4, 46, 48), (4, 48, 49), (4, 49, 50), (4, 1, 4)]
    looks = [drawing.looks_like(drawing.at(*it, minutes=60)) for it in spans]
    expect_equal(looks, [["cooking"], ["cooking"], ["waiting"], ["too-long"], []])
    swatches = [drawing.looks_like(it) for it in drawing.swatches.values()]
    expect_equal(swatches, [["cooking"], ["waiting"], ["too-long"], ["overfull"]])

    tab.enter_plan(order, [0, 47])
    drawing = Drawing(tab)
    expect_equal(drawing.looks_like(drawing.at(4, 49, 50, minutes=60)), ["waiting"])
    expect_equal(tab.boxes(".lane :is(.overfull, .crowding, .too-early, .too-long)"), [])


def check_duck(tab, order):
    tab.visit(f"/orders/{order['id']}", showing="Linguine")
    drawing = Drawing(tab)
    overfull, full = tab.boxes("[aria-label=Oven] .load")
    expect_equal(drawing.looks_like(overfull), ["overfull"])
    assert drawing.stands_out(full) and math.dist(drawing.fill(full), drawing.fill(overfull)) > UNLIKE

    # The walkthrough starts with the Sauté and the Oven overfull, and the Pot just full.
    places = tab.picture(".kitchen")
    edges = [places.rows(it)[20][0] for it in tab.boxes(".place")[:3]]
    expect_equal([math.dist(it, drawing.paper) > UNLIKE for it in edges], [True, True, False])


def check_like_the_legend(tab, kinds, where):
    """Each swatch is unlike the others, and whatever it stands for is like it and no other."""
    drawing = Drawing(tab)
    for kind, swatch in drawing.swatches.items():
        spans = tab.boxes(f".lane .{kind}")
        assert bool(spans) == (kind in kinds), f"{where}: {kind}"
        for box in [swatch, *spans]:
            expect_equal(drawing.looks_like(box), [kind], where)


def check_every_timeline(admin, ann, office, kitchen):
    order = admin.open_order(ticket_of(
        [("Oven", 1), ("Pan", 1)],
        [("Sear", 1, 6, 2, 2, 1), ("Roast", 0, 8, 4, 2, None), ("Figs", 0, 4, 0, 2, None), ("Greens", 1, 3, 0, 3, None)],
    ))
    clean, faulty = [0, 10, 18, 19], [0, 5, 3, 9]
    for plan in [clean, faulty]:
        ann.hand_in(order, plan)
    home, ann_id = f"/orders/{order['id']}", admin.call("people/list")[1]["id"]
    kitchen.visit(home, showing="Served at")
    kitchen.enter_plan(order, faulty)

    no_faults = ["cooking", "resting", "waiting"]
    everything = no_faults + ["overfull", "too-early", "too-long"]
    screens = [(kitchen, home, everything), (kitchen, f"{home}/attempts", everything), (office, f"{home}/results/{ann_id}", everything)]
    screens += [(kitchen, f"{home}/class", no_faults), (office, f"{home}/edit", ["cooking", "resting"])]
    for tab, path, kinds in screens:
        tab.visit(path, showing="Served at")
        for scheme in ["light", "dark"]:
            for is_forced in [False, True]:
                tab.set_theme(scheme, is_forced)
                check_like_the_legend(tab, kinds, f"{path}, {scheme}{' and forced' * is_forced}")


with running_server() as admin, running_chromium() as open_tab:
    ann, duck = admin.invite("Ann", "ann@example.com"), admin.duck_sample()
    chicken = admin.open_order(ticket_of([("Oven", 1), ("Pan", 1)], [("Chicken", 0, 50, 0, 10, None), ("Greens", 1, 2, 0, 1, None)]))
    kitchen = open_tab(ann)
    for scheme in ["light", "dark"]:
        kitchen.set_theme(scheme, is_forced=True)
        check_chicken_and_greens(kitchen, chicken)
        check_duck(kitchen, duck)
    check_every_timeline(admin, ann, open_tab(admin), kitchen)
