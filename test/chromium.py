"""Drives Chromium, for the scripts that check what's really painted.

A scene can't tell what order letters are drawn in, read a pixel or force the browser's colors.
"""
import base64, contextlib, fcntl, json, os, shutil, subprocess
from collections import namedtuple
from client import URL, wait_for


class Chromium:
    """Talks to the browser over a pair of pipes, which it expects as files 3 and 4."""

    def __init__(self):
        (its_input, to_it), (from_it, its_output) = os.pipe(), os.pipe()

        def place_pipes():
            for number, pipe in enumerate([fcntl.fcntl(it, fcntl.F_DUPFD, 5) for it in (its_input, its_output)], 3):
                os.dup2(pipe, number)

        program = os.environ.get("CHROME_PATH") or shutil.which("chromium") or "google-chrome"
        flags = ["--headless", "--remote-debugging-pipe", "--user-data-dir=profile", "--force-color-profile=srgb"]
        flags += ["--disable-background-networking", "--no-proxy-server"]
        if os.geteuid() == 0:
            flags.append("--no-sandbox")  # It won't start as root otherwise.
        self.process = subprocess.Popen([program, *flags], preexec_fn=place_pipes, close_fds=False, stderr=subprocess.DEVNULL)
        os.close(its_input)
        os.close(its_output)
        self.to_it, self.from_it, self.unread, self.last_id = to_it, from_it, b"", 0

    def send(self, method, session=None, **params):
        self.last_id += 1
        message = {"id": self.last_id, "method": method, "params": params} | ({"sessionId": session} if session else {})
        os.write(self.to_it, json.dumps(message).encode() + b"\0")
        while True:
            while b"\0" not in self.unread:
                more = os.read(self.from_it, 1 << 20)
                assert more, "Chromium has stopped"
                self.unread += more
            line, self.unread = self.unread.split(b"\0", 1)
            reply = json.loads(line)
            if reply.get("id") == self.last_id:
                assert "error" not in reply, reply
                return reply["result"]


Box = namedtuple("Box", "left top right bottom")


class Picture(namedtuple("Picture", "box pixels")):
    def rows(self, part):
        """The red, green and blue of each pixel in a part of the page."""
        width = self.box.right - self.box.left
        starts = [4 * ((y - self.box.top) * width + part.left - self.box.left) for y in range(part.top, part.bottom)]
        lines = [self.pixels[start : start + 4 * (part.right - part.left)] for start in starts]
        return [list(zip(line[0::4], line[1::4], line[2::4])) for line in lines]


class Tab:
    """A window in a browser of the user's own."""

    def __init__(self, chromium, user):
        self.chromium = chromium
        context = chromium.send("Target.createBrowserContext")
        target = chromium.send("Target.createTarget", url="about:blank", **context)
        self.session = chromium.send("Target.attachToTarget", flatten=True, **target)["sessionId"]
        for cookie in user.cookies.cookiejar:
            self.send("Network.setCookie", name=cookie.name, value=cookie.value, url=URL, secure=cookie.secure)
        self.resize(1280)

    def send(self, method, **params):
        return self.chromium.send(method, self.session, **params)

    def run(self, function, *arguments):
        """Calls a JavaScript function in the page."""
        call = f"({function})(...{json.dumps(arguments)})"
        reply = self.send("Runtime.evaluate", expression=call, awaitPromise=True, returnByValue=True)
        assert "exceptionDetails" not in reply, reply
        return reply["result"].get("value")

    def resize(self, width, height=2000):
        """It's tall, so that no timeline is under the bars that stay in the window."""
        self.send("Emulation.setDeviceMetricsOverride", width=width, height=height, deviceScaleFactor=1, mobile=False)

    def visit(self, path, showing):
        """The server draws the page first, and it's busy until its own script has taken over."""
        self.send("Page.navigate", url=URL + path)
        is_showing = """it => document.readyState == 'complete'
          && document.querySelector('body:not([aria-busy]) main')?.textContent.includes(it)"""
        wait_for(repr(showing), lambda: self.run(is_showing, showing))

    def enter_plan(self, order, plan):
        for item, start in zip(order["ticket"]["items"], plan):
            self.run("""(label, start) => {
              const field = document.querySelector(`[aria-label='${label}']`)
              field.value = start
              field.dispatchEvent(new InputEvent('input', {bubbles: true}))
            }""", f"Start {item['name']}", start)
        self.run("() => new Promise(requestAnimationFrame)")

    def set_theme(self, scheme, is_forced):
        features = {"prefers-color-scheme": scheme, "forced-colors": "active" if is_forced else "none"}
        self.send("Emulation.setEmulatedMedia", features=[{"name": name, "value": it} for name, it in features.items()])

    def boxes(self, selector):
        """Where each match is, to the nearest pixel."""
        edges = self.run("""selector => [...document.querySelectorAll(selector)].map(it => {
          const {left, top, right, bottom} = it.getBoundingClientRect()
          return [left + scrollX, top + scrollY, right + scrollX, bottom + scrollY].map(Math.round)
        })""", selector)
        return [Box(*it) for it in edges]

    def picture(self, selector):
        [box] = self.boxes(selector)
        clip = {"x": box.left, "y": box.top, "width": box.right - box.left, "height": box.bottom - box.top, "scale": 1}
        pixels = self.run("""async png => {
          const image = await createImageBitmap(new Blob([Uint8Array.from(atob(png), it => it.charCodeAt())]))
          const canvas = new OffscreenCanvas(image.width, image.height).getContext('2d'), reader = new FileReader()
          canvas.drawImage(image, 0, 0)
          reader.readAsDataURL(new Blob([canvas.getImageData(0, 0, image.width, image.height).data]))
          await new Promise(done => reader.onload = done)
          return reader.result.split(',')[1]
        }""", self.send("Page.captureScreenshot", clip=clip)["data"])
        return Picture(box, base64.b64decode(pixels))


@contextlib.contextmanager
def running_chromium():
    """Gives a function that opens a tab for a user."""
    chromium = Chromium()
    with chromium.process:
        try:
            yield lambda user: Tab(chromium, user)
        finally:
            chromium.process.terminate()
