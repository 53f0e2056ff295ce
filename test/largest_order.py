#!/usr/bin/env python3
"""Has the built server solve full tickets that crowd one station, which is the search's hardest case.

It also checks that an order that's too tangled holds up nobody else.
"""
import random, urllib.error
from concurrent.futures import ThreadPoolExecutor
from client import running_server, titled

SLOWEST_ALLOWED = 2.0  # seconds. The editor solves a ticket at each keystroke.


def full_ticket(room, shortest, longest):
    items = [
        {"id": i, "name": f"Item {i}", "station_id": 0, "cooks_for": random.randint(shortest, longest), "can_wait": 120}
        for i in range(12)
    ]
    return {"stations": [{"id": 0, "name": "Grill", "room": room}], "items": items}


def with_roast(ticket):
    """One long item sets the time, so no way of sharing out the others can be cut short."""
    ticket["items"][-1]["cooks_for"] = 120
    return ticket


def with_steps(ticket, links):
    ticket["items"][0]["rests"] = 1
    for i in range(links):
        ticket["items"][i]["goes_into"] = random.randint(i + 1, 11)
    return ticket


def seconds_to_solve(chef, ticket):
    return chef.seconds_to_call("authoring/solve", ticket=ticket)


def answer_or_refusal(chef, export, arguments):
    try:
        return str(chef.call(export, **arguments))
    except urllib.error.HTTPError as refused:
        return refused.read().decode()


def check_nobody_waits(chef):
    """Saves easy orders while eight tangled ones are being checked or saved, which is two for each core."""
    tangle = with_steps(full_ticket(4, 1, 1), links=0)
    for i, item in enumerate(tangle["items"]):
        item["cooks_for"] = 40 + 2 * i
    alone = seconds_to_solve(chef, tangle)
    calls = [("authoring/solve", {"ticket": tangle}), ("authoring/create", {"details": titled(tangle)})] * 4
    easy = chef.call("authoring/create", details=titled(full_ticket(12, 1, 20)))
    with ThreadPoolExecutor(len(calls)) as pool:
        replies = [pool.submit(answer_or_refusal, chef, *it) for it in calls]
        waits = []
        while not all(reply.done() for reply in replies):
            waits.append(chef.seconds_to_call("authoring/duplicate", id=easy))
    assert all("This order is too tangled to check. Simplify it." in reply.result() for reply in replies)
    print(f"a tangle took {alone:.3f} s, and {len(waits)} saves beside eight took up to {max(waits):.3f} s")
    assert len(waits) > len(calls)  # If they queued behind the tangles, there'd be fewer.


with running_server() as chef:
    random.seed(1)
    spreads = [(1, 20), (20, 30), (40, 60), (1, 120), (100, 120)]
    tickets = [full_ticket(room, *spread) for room in range(1, 13) for spread in spreads]
    tickets += [with_roast(full_ticket(room, 1, 20)) for room in range(1, 13)]
    tickets += [
        with_steps(full_ticket(room, *spread), links) for room in range(1, 13) for spread in spreads for links in (0, 3, 11)
    ]
    tickets += [with_steps(with_roast(full_ticket(room, 1, 20)), links=0) for room in range(1, 13)]
    slowest = max(seconds_to_solve(chef, ticket) for ticket in tickets)
    print(f"the slowest ticket took {slowest:.3f} s")
    assert slowest < SLOWEST_ALLOWED
    check_nobody_waits(chef)
