#!/usr/bin/env python3
"""Times a cook's list of orders in a big class, where each card's class best judges everyone's attempts."""
import json, os, re, statistics, subprocess, time, urllib.request, uuid
from concurrent.futures import ThreadPoolExecutor

URL = os.environ["URL"]
ADMIN = {"email": "admin@example.com", "password": "a-long-password"}
COOKS, ORDERS, ATTEMPTS = 30, 12, int(os.environ.get("ATTEMPTS", 50))
SLOWEST_ALLOWED = 1.0  # seconds. Every Orders screen asks again after each save.

# Six stations each cook two items, one after the other. Starting at minute n is clean in 40 + n.
TICKET = {
    "stations": [{"id": i, "name": f"Station {i}", "room": 1} for i in range(6)],
    "items": [{"id": i, "name": f"Item {i}", "station_id": i // 2, "cooks_for": 20, "can_wait": 20} for i in range(12)],
}


class Browser:
    def __init__(self):
        self.opener = urllib.request.build_opener(urllib.request.HTTPCookieProcessor(), urllib.request.ProxyHandler({}))

    def call(self, name, /, **arguments):
        headers = {"Content-Type": "application/json", "Origin": URL, "Idempotency-Key": str(uuid.uuid4())}
        request = urllib.request.Request(f"{URL}/_calls/{name}", json.dumps(arguments).encode(), headers)
        return json.loads(self.opener.open(request, timeout=30).read() or "null")


def wait_for(what, attempt):
    for _ in range(400):
        try:
            if found := attempt():
                return found
        except OSError:
            pass
        time.sleep(0.05)
    raise SystemExit(f"gave up waiting for {what}")


def invited(chef, number):
    def codes():
        return re.findall(r"http://\S+#(\w+)", open("log").read())

    cook, email = Browser(), f"cook{number}@example.com"
    chef.call("people/invite", name=f"Cook {number}", email=email, role="cook")
    code = wait_for("an invitation", lambda: codes()[number:])[0]
    cook.call("reset/set_password", code=code, password="a-long-password")
    cook.call("account/sign_in", email=email, password="a-long-password")
    return cook


def open_order(chef):
    order_id = chef.call("authoring/create", details={"title": "Table 4", "brief": "", "ticket": TICKET})
    chef.call("authoring/set_status", seen=chef.call("orders/one", id=order_id), status="open")
    return order_id


def practice(cook, order_ids):
    """Each plan is clean and beats the one before, so none can be dismissed early."""
    for order_id in order_ids:
        for idle in reversed(range(ATTEMPTS)):
            cook.call("attempts/hand_in", order_id=order_id, seen=TICKET, plan=[idle, idle + 20] * 6)


def seconds_to_list(cook):
    began = time.monotonic()
    cook.call("orders/list")
    return time.monotonic() - began


settings = {"ADMIN_EMAIL": ADMIN["email"], "ADMIN_PASSWORD": ADMIN["password"], "SMTP": "log"}
log = open("log", "w")
server = subprocess.Popen([os.environ["PROGRAM"]], env={**os.environ, **settings}, stdout=log, stderr=log)
try:
    chef = Browser()
    wait_for("the server", lambda: chef.opener.open(f"{URL}/healthz", timeout=5))
    chef.call("account/sign_in", **ADMIN)
    cooks = [invited(chef, number) for number in range(COOKS)]
    order_ids = [open_order(chef) for _ in range(ORDERS)]
    with ThreadPoolExecutor(COOKS) as pool:
        list(pool.map(lambda cook: practice(cook, order_ids), cooks))
        together = max(pool.map(seconds_to_list, cooks))

    alone = statistics.median(seconds_to_list(cook) for cook in cooks[:5])
    print(f"a list took {alone:.3f} s, and up to {together:.3f} s with the whole class asking at once")
    class_bests = [listed["lead"] for listed in cooks[0].call("orders/list")]
    assert [(it["minutes"], it["is_you"], it["others"]) for it in class_bests] == [(40, True, COOKS - 1)] * ORDERS
    assert alone < SLOWEST_ALLOWED
finally:
    server.terminate()
    server.wait()
