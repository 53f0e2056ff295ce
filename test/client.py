"""Starts the built server and calls it as the page would. Every Python script here uses this."""
import contextlib, json, os, re, subprocess, time, urllib.request, uuid

URL = os.environ["URL"]
PASSWORD = "a-long-password"


def wait_for(what, attempt):
    deadline = time.monotonic() + 30
    while time.monotonic() < deadline:
        with contextlib.suppress(OSError):
            if found := attempt():
                return found
        time.sleep(0.02)
    raise SystemExit(f"gave up waiting for {what}")


def expect_equal(found, expected, where=""):
    assert found == expected, f"{where}\n   found: {found!r}\nexpected: {expected!r}"


def ticket_of(stations, items):
    """A station is its name and room. An item is as `Step` in share/test_tickets.tests."""
    fields = ["name", "station_id", "cooks_for", "rests", "can_wait", "goes_into"]
    return {
        "stations": [{"id": i, "name": name, "room": room} for i, (name, room) in enumerate(stations)],
        "items": [{"id": i, **dict(zip(fields, item))} for i, item in enumerate(items)],
    }


def titled(ticket):
    return {"title": "Table 4", "brief": "", "ticket": ticket}


class User:
    def __init__(self):
        self.cookies = urllib.request.HTTPCookieProcessor()
        self.opener = urllib.request.build_opener(self.cookies, urllib.request.ProxyHandler({}))

    def call(self, export, /, **arguments):
        headers = {"Content-Type": "application/json", "Origin": URL, "Idempotency-Key": str(uuid.uuid4())}
        request = urllib.request.Request(f"{URL}/_calls/{export}", json.dumps(arguments).encode(), headers)
        return json.loads(self.opener.open(request, timeout=30).read() or "null")

    def seconds_to_call(self, export, /, **arguments):
        began = time.monotonic()
        self.call(export, **arguments)
        return time.monotonic() - began

    def invite(self, name, email):
        def codes():
            return re.findall(r"http://\S+#(\w+)", open("log").read())

        cook, sent = User(), len(codes())
        self.call("people/invite", name=name, email=email, role="cook")
        cook.call("reset/set_password", code=wait_for("an invitation", lambda: codes()[sent:])[0], password=PASSWORD)
        cook.call("account/sign_in", email=email, password=PASSWORD)
        return cook

    def rename(self, name):
        self.call("account/rename", change={"was": self.call("account/my_name"), "now": name})

    def duck_sample(self):
        self.call("samples/load")
        return next(it["order"] for it in self.call("orders/list") if it["order"]["title"].startswith("Duck"))

    def open_order(self, ticket):
        order = self.call("orders/one", id=self.call("authoring/create", details=titled(ticket)))
        self.call("authoring/set_status", seen=order, status="open")
        return order

    def hand_in(self, order, plan):
        return self.call("attempts/hand_in", order_id=order["id"], seen=order["ticket"], plan=plan)


@contextlib.contextmanager
def running_server():
    """Gives the admin, who is signed in. The server's mail goes to the file "log"."""
    settings = {"ADMIN_EMAIL": "admin@example.com", "ADMIN_PASSWORD": PASSWORD, "SMTP": "log"}
    with open("log", "w") as log, subprocess.Popen([os.environ["PROGRAM"]], env=os.environ | settings, stdout=log, stderr=log) as server:
        try:
            admin = User()
            wait_for("the server", lambda: admin.opener.open(f"{URL}/healthz", timeout=5))
            admin.call("account/sign_in", email=settings["ADMIN_EMAIL"], password=PASSWORD)
            yield admin
        finally:
            server.terminate()
