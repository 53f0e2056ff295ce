#!/usr/bin/env python3
"""Checks that each fault, however short, shows some pixels of its own color on the timeline."""
from chromium import Box, expect_equal, running

LEAST = 3  # pixels, both across and down


def painted(tab):
    """Each patch of a fault's color, as its kind, its line's name, and its left and right in minutes.

    It also gives how many minutes a pixel stands for.
    """
    picture, lanes = tab.picture(".timeline"), tab.boxes(".station .lane")
    names = tab.run("() => [...document.querySelectorAll('.station .label b')].map(it => it.textContent.trim().split(' ').pop())")
    minutes = tab.run("() => { const ticks = document.querySelectorAll('.tick'); return ticks.length * ticks[1].textContent }")
    per_pixel, patches = minutes / (lanes[0].right - lanes[0].left), []
    for kind in ["overfull", "too-early", "too-long"]:
        for swatch in tab.boxes(f".legend .{kind}"):
            color = picture.rows(swatch)[5][10]
            for name, lane in zip(names, lanes):
                left = lane.left - LEAST  # A mark at minute 0 may stick out.
                columns = zip(*picture.rows(Box(left, lane.top, lane.right + LEAST, lane.bottom)))
                start = None
                for x, column in enumerate([*columns, ()], left - lane.left):
                    if column.count(color) >= LEAST:
                        start = x if start is None else start
                    elif start is not None:
                        patches.append((kind, name, start * per_pixel, x * per_pixel))
                        start = None
    return patches, per_pixel


def check_marks(tab, faults, where):
    """Each fault has enough of its color at its minutes, and there's none anywhere else."""
    patches, per_pixel = painted(tab)

    def overlap(patch, fault, slack):
        return round((min(patch[3], fault[3] + slack) - max(patch[2], fault[2] - slack)) / per_pixel) * (patch[:2] == fault[:2])

    for fault in faults:
        assert any(overlap(it, fault, LEAST * per_pixel) >= LEAST for it in patches), f"{where}: {fault} isn't among {patches}"
    for patch in patches:
        assert any(overlap(patch, it, per_pixel) > 0 for it in faults), f"{where}: {patch} isn't a fault"


def check_planner(tab, order, plan, faults, lines):
    tab.visit(f"/orders/{order['id']}", showing="Served at")
    tab.enter_plan(order, plan)
    for width in [390, 320]:
        tab.resize(width)
        check_marks(tab, faults, f"{plan} at {width} wide")
    expect_equal(tab.run("() => [...document.querySelectorAll('.verdict.clean, .faults li')].map(it => it.textContent)"), lines)


with running() as (admin, open_tab):
    ann = admin.invite("Ann", "ann@example.com")
    kitchen = open_tab(ann)

    items = [("Roast", 0, 120, 30, 20, None), ("Gravy", 1, 15, 0, 15, None), ("Greens", 1, 10, 0, 2, None)]
    roast = admin.open_order([("Oven", 1), ("Pan", 1)], items)
    check_planner(kitchen, roast, [0, 126, 140], [("overfull", "Pan", 140, 141)], ["Pan: 2 items from minute 140 to 141, with room for 1."])
    check_planner(kitchen, roast, [0, 125, 140], [], ["Clean in 150 min"])

    items = [("Cure", 0, 120, 120, 0, 1), ("Smoke", 0, 120, 120, 0, None), ("Beans", 1, 120, 120, 0, None)]
    smoke = admin.open_order([("Smoker", 1), ("Oven", 1)], items)
    check_planner(kitchen, smoke, [0, 240, 239], [("too-long", "Beans", 479, 480)], ["Beans: 1 min on the pass, with a limit of 0."])
    check_planner(kitchen, smoke, [0, 239, 239], [("too-early", "Smoke", 239, 240)], ["Smoke: starts at minute 239, before Cure is done at 240."])
    check_planner(kitchen, smoke, [0, 240, 240], [], ["Clean in 480 min"])
