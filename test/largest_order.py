#!/usr/bin/env python3
"""Has the built server solve full tickets that crowd one station, which is the search's hardest case."""
import json, os, random, subprocess, time, urllib.request, uuid

URL = os.environ["URL"]
ADMIN = {"email": "admin@example.com", "password": "a-long-password"}
SLOWEST_ALLOWED = 3.0  # seconds. The editor solves a ticket at each keystroke.

browser = urllib.request.build_opener(urllib.request.HTTPCookieProcessor(), urllib.request.ProxyHandler({}))


def call(name, arguments):
    headers = {"Content-Type": "application/json", "Origin": URL, "Idempotency-Key": str(uuid.uuid4())}
    request = urllib.request.Request(f"{URL}/_calls/{name}", json.dumps(arguments).encode(), headers)
    return browser.open(request, timeout=30).read()


def wait_for_server():
    for _ in range(200):
        try:
            return browser.open(f"{URL}/healthz", timeout=5)
        except OSError:
            time.sleep(0.1)
    raise SystemExit("the server didn't start")


def full_ticket(room, shortest, longest):
    items = [
        {"id": i, "name": f"Item {i}", "station_id": 0, "cooks_for": random.randint(shortest, longest), "can_wait": 120}
        for i in range(12)
    ]
    return {"stations": [{"id": 0, "name": "Grill", "room": room}], "items": items}


def with_roast(ticket):
    """One long item sets the time, so no way of sharing out the others can be cut short."""
    ticket["items"][-1]["cooks_for"] = 120
    return ticket


def seconds_to_solve(ticket):
    began = time.monotonic()
    call("authoring/solve", {"ticket": ticket})
    return time.monotonic() - began


settings = {"ADMIN_EMAIL": ADMIN["email"], "ADMIN_PASSWORD": ADMIN["password"]}
server = subprocess.Popen([os.environ["PROGRAM"]], env={**os.environ, **settings})
try:
    wait_for_server()
    call("account/sign_in", ADMIN)
    random.seed(1)
    spreads = [(1, 20), (20, 30), (40, 60), (1, 120), (100, 120)]
    tickets = [full_ticket(room, *spread) for room in range(1, 13) for spread in spreads]
    tickets += [with_roast(full_ticket(room, 1, 20)) for room in range(1, 13)]
    slowest = max(seconds_to_solve(ticket) for ticket in tickets)
    print(f"the slowest ticket took {slowest:.3f} s")
    assert slowest < SLOWEST_ALLOWED
finally:
    server.terminate()
    server.wait()
