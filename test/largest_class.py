#!/usr/bin/env python3
"""Times a cook's list of orders in a big class, where each card's class best judges everyone's attempts."""
import os, statistics
from concurrent.futures import ThreadPoolExecutor
from client import running_server

COOKS, ORDERS, ATTEMPTS = 30, 12, int(os.environ.get("ATTEMPTS", 50))
SLOWEST_ALLOWED = 1.0  # seconds. Every Orders screen asks again after each save.

# Six stations each cook two items, one after the other. Starting at minute n is clean in 40 + n.
TICKET = {
    "stations": [{"id": i, "name": f"Station {i}", "room": 1} for i in range(6)],
    "items": [{"id": i, "name": f"Item {i}", "station_id": i // 2, "cooks_for": 20, "can_wait": 20} for i in range(12)],
}


def practice(cook, orders):
    """Each plan is clean and beats the one before, so none can be dismissed early."""
    for order in orders:
        for idle in reversed(range(ATTEMPTS)):
            cook.hand_in(order, [idle, idle + 20] * 6)


def seconds_to_list(cook):
    return cook.seconds_to_call("orders/list")


with running_server() as chef:
    cooks = [chef.invite(f"Cook {number}", f"cook{number}@example.com") for number in range(COOKS)]
    orders = [chef.open_order(TICKET) for _ in range(ORDERS)]
    with ThreadPoolExecutor(COOKS) as pool:
        list(pool.map(lambda cook: practice(cook, orders), cooks))
        together = max(pool.map(seconds_to_list, cooks))

    alone = statistics.median(seconds_to_list(cook) for cook in cooks[:5])
    print(f"a list took {alone:.3f} s, and up to {together:.3f} s with the whole class asking at once")
    class_bests = [listed["lead"] for listed in cooks[0].call("orders/list")]
    assert [(it["minutes"], it["is_you"], it["others"]) for it in class_bests] == [(40, True, COOKS - 1)] * ORDERS
    assert alone < SLOWEST_ALLOWED
