#!/usr/bin/env python3
"""Checks that each fault, however short, shows some pixels of its own color on the timeline."""
import itertools, random
from chromium import Box, running_chromium
from client import expect_equal, running_server, ticket_of

LEAST = 3  # pixels, both across and down


def painted(tab):
    """Each patch of a fault's color, as its kind, its line's name, and its left and right in minutes.

    It also gives how many minutes a pixel stands for.
    """
    picture, lanes = tab.picture(".timeline"), tab.boxes(".station .lane")
    names = tab.run("() => [...document.querySelectorAll('.station .label b')].map(it => it.textContent.trim().split(' ').pop())")
    minutes = tab.run("() => { const ticks = document.querySelectorAll('.tick'); return ticks.length * ticks[1].textContent }")
    per_pixel, patches = minutes / (lanes[0].right - lanes[0].left), []
    for kind in ["overfull", "too-early", "too-long"]:
        for swatch in tab.boxes(f".legend .{kind}"):
            color = picture.rows(swatch)[5][10]
            for name, lane in zip(names, lanes):
                left = lane.left - LEAST  # A mark at minute 0 may stick out.
                columns = zip(*picture.rows(Box(left, lane.top, lane.right + LEAST, lane.bottom)))
                start = None
                for x, column in enumerate([*columns, ()], left - lane.left):
                    if column.count(color) >= LEAST:
                        start = x if start is None else start
                    elif start is not None:
                        patches.append((kind, name, start * per_pixel, x * per_pixel))
                        start = None
    return patches, per_pixel


def check_marks(tab, faults, where):
    """Each fault has enough of its color at its minutes, and there's none anywhere else."""
    patches, per_pixel = painted(tab)

    def overlap(patch, fault, slack):
        return round((min(patch[3], fault[3] + slack) - max(patch[2], fault[2] - slack)) / per_pixel) * (patch[:2] == fault[:2])

    for fault in faults:
        assert any(overlap(it, fault, LEAST * per_pixel) >= LEAST for it in patches), f"{where}: {fault} isn't among {patches}"
    for patch in patches:
        assert any(overlap(patch, it, per_pixel) > 0 for it in faults), f"{where}: {patch} isn't a fault"


def check_planner(tab, order, plan, faults, lines):
    tab.visit(f"/orders/{order['id']}", showing="Served at")
    tab.enter_plan(order, plan)
    for width in [390, 320]:
        tab.resize(width)
        check_marks(tab, faults, f"{plan} at {width} wide")
    expect_equal(tab.run("() => [...document.querySelectorAll('.verdict.clean, .faults li')].map(it => it.textContent)"), lines)


# ## Any long order, on every timeline that can have a fault


def faults_of(ticket, plan):
    """This works from the rules alone."""
    items, faults = ticket["items"], []
    done = [start + it["cooks_for"] + it["rests"] for it, start in zip(items, plan)]
    for station in ticket["stations"]:
        here = [range(start, start + it["cooks_for"]) for it, start in zip(items, plan) if it["station_id"] == station["id"]]
        for load, run in itertools.groupby(range(max(done)), lambda minute: sum(minute in it for it in here)):
            minutes = list(run)
            if load > station["room"]:
                faults.append(("overfull", station["name"], minutes[0], minutes[-1] + 1))
    for i, item in enumerate(items):
        ready = max((done[j] for j, it in enumerate(items) if it.get("goes_into") == i), default=0)
        if plan[i] < ready:
            faults.append(("too-early", item["name"], plan[i], ready))
        wait_ends = max(done) if item.get("goes_into") is None else plan[item["goes_into"]]
        if wait_ends > done[i] + item["can_wait"]:
            faults.append(("too-long", item["name"], done[i] + item["can_wait"], wait_ends))
    return faults


def long_order(admin, draw):
    """Gives an order of two dishes and two sides, and a clean plan for it that has no time to spare."""
    items, plan = [], []
    served = draw.choice([130, 240, 300])
    for i, (station, goes_into) in enumerate([(0, None), (1, None), (0, 0), (1, 1), (2, None), (3, None)]):
        done = served if goes_into is None else plan[goes_into]
        cooks_for = draw.choice([1, 2, 60] if i > 0 else [65])
        rests = draw.choice([0, 1, 60]) if done - cooks_for >= 125 else 0
        rests = max(rests, done - cooks_for - 239)
        items.append((f"Item{i}", station, cooks_for, rests, 0, goes_into))
        plan.append(done - cooks_for - rests)
    return admin.open_order(ticket_of([(f"Station{i}", 1) for i in range(4)], items)), plan


def check_drawn_plans(admin, ann, office, kitchen):
    draw, shortest = random.Random(1), set()
    for _ in range(8):
        order, clean = long_order(admin, draw)
        home = f"/orders/{order['id']}"
        slipped = [max(start + draw.choice([-1, 0, 1]), 0) for start in clean]
        huddled = [draw.choice([0, 1, 2]) for _ in clean]
        for plan in [clean, slipped, huddled]:
            faults = faults_of(order["ticket"], plan)
            assert plan is not clean or not faults
            shortest |= {kind for kind, _, start, end in faults if end - start == 1}
            ann.hand_in(order, plan)
            ann_id = admin.call("people/list")[1]["id"]
            tab, path = draw.choice([(kitchen, home), (kitchen, f"{home}/attempts"), (office, f"{home}/results/{ann_id}")])
            tab.visit(path, showing="Served at")
            if path == home:
                tab.enter_plan(order, plan)

            # The lanes are narrowest on a phone, and just above each change of layout.
            for width in [320, draw.randrange(321, 704), draw.choice([704, 960, 1280])]:
                theme = draw.choice(["light", "dark"]), draw.choice([False, True])
                tab.resize(width)
                tab.set_theme(*theme)
                check_marks(tab, faults, f"{path}, {plan} at {width} wide, {theme}")
    expect_equal(shortest, {"overfull", "too-early", "too-long"})


with running_server() as admin, running_chromium() as open_tab:
    ann = admin.invite("Ann", "ann@example.com")
    kitchen = open_tab(ann)

    items = [("Roast", 0, 120, 30, 20, None), ("Gravy", 1, 15, 0, 15, None), ("Greens", 1, 10, 0, 2, None)]
    roast = admin.open_order(ticket_of([("Oven", 1), ("Pan", 1)], items))
    check_planner(kitchen, roast, [0, 126, 140], [("overfull", "Pan", 140, 141)], ["Pan: 2 items from minute 140 to 141, with room for 1."])
    check_planner(kitchen, roast, [0, 125, 140], [], ["Clean in 150 min"])

    items = [("Cure", 0, 120, 120, 0, 1), ("Smoke", 0, 120, 120, 0, None), ("Beans", 1, 120, 120, 0, None)]
    smoke = admin.open_order(ticket_of([("Smoker", 1), ("Oven", 1)], items))
    check_planner(kitchen, smoke, [0, 240, 239], [("too-long", "Beans", 479, 480)], ["Beans: 1 min on the pass, with a limit of 0."])
    check_planner(kitchen, smoke, [0, 239, 239], [("too-early", "Smoke", 239, 240)], ["Smoke: starts at minute 239, before Cure is done at 240."])
    check_planner(kitchen, smoke, [0, 240, 240], [], ["Clean in 480 min"])

    check_drawn_plans(admin, ann, open_tab(admin), kitchen)
