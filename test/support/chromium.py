"""Plays the built site in a real Chromium, for what a page test can't bring about.

Places on the chart are given in cells.
"""
import contextlib
import functools
import http.server
import json
import os
import shutil
import signal
import subprocess
import tempfile
import threading
import time

TIME_LIMIT_SECONDS = 300
NOTCH = [(7, 4), (7, 5), (8, 5), (8, 4)]


def expect(seen, wanted):
    if seen != wanted:
        raise AssertionError(f"wanted {wanted!r}, but saw {seen!r}")


def wait_until(condition, seconds=30):
    deadline = time.monotonic() + seconds
    while not condition():
        if time.monotonic() > deadline:
            return False
        time.sleep(0.05)
    return True


class QuietHandler(http.server.SimpleHTTPRequestHandler):
    def log_message(self, *_):
        pass


@contextlib.contextmanager
def open_tab(flags=()):
    """The page, in a browser that has kept nothing."""
    def give_up(*_):
        raise TimeoutError("the browser took too long")

    signal.signal(signal.SIGALRM, give_up)
    signal.alarm(TIME_LIMIT_SECONDS)
    handler = functools.partial(QuietHandler, directory=os.environ["SITE"])
    server = http.server.ThreadingHTTPServer(("127.0.0.1", 0), handler)
    threading.Thread(target=server.serve_forever, daemon=True).start()
    with tempfile.TemporaryDirectory(ignore_cleanup_errors=True) as profile:
        program = os.environ.get("CHROME_PATH") or shutil.which("chromium") or "google-chrome"

        # Chromium takes its commands on descriptor 3, and answers on 4.
        browser = subprocess.Popen(
            ["sh", "-c", 'exec "$@" 3<&0 4>&1 </dev/null >/dev/null 2>&1', "sh", program,
             "--headless", "--no-sandbox", "--remote-debugging-pipe", "--window-size=800,560",
             "--disable-background-networking", "--force-prefers-reduced-motion",
             f"--user-data-dir={profile}", *flags],
            stdin=subprocess.PIPE, stdout=subprocess.PIPE, start_new_session=True)
        try:
            yield Tab(browser, f"http://127.0.0.1:{server.server_port}/")
        finally:
            os.killpg(browser.pid, signal.SIGKILL)
            browser.wait()
            server.shutdown()


class Tab:
    def __init__(self, browser, address):
        self.browser, self.address, self.unread, self.sent, self.session = browser, address, b"", 0, None
        target = self.send("Target.createTarget", url="about:blank")["targetId"]
        self.session = self.send("Target.attachToTarget", targetId=target, flatten=True)["sessionId"]
        self.send("Page.enable")

        # A GPU that's drawn in software falls ever further behind at sixty frames a second.
        self.run_at_each_load("""{
            const request = requestAnimationFrame;
            window.requestAnimationFrame = paint => setTimeout(() => request(paint), 200);
        }""")
        self.reload()

    def send(self, method, **params):
        self.sent += 1
        command = {"id": self.sent, "method": method, "params": params}
        if not method.startswith(("Browser.", "Target.")):
            command["sessionId"] = self.session
        self.browser.stdin.write(json.dumps(command).encode() + b"\0")
        self.browser.stdin.flush()
        while True:
            while b"\0" not in self.unread:
                more = self.browser.stdout.read1()
                assert more, "Chromium has gone"
                self.unread += more
            text, self.unread = self.unread.split(b"\0", 1)
            reply = json.loads(text)
            if reply.get("id") == self.sent:
                assert "error" not in reply, (method, reply)
                return reply["result"]

    def run(self, script):
        reply = self.send("Runtime.evaluate", expression=script, returnByValue=True, awaitPromise=True)
        assert "exceptionDetails" not in reply, (script, reply)
        return reply["result"].get("value")

    def run_at_each_load(self, script):
        self.send("Page.addScriptToEvaluateOnNewDocument", source=script)

    def reload(self):
        self.send("Page.navigate", url=self.address)
        assert wait_until(lambda: self.texts("#chart"))

    def texts(self, selector):
        return self.run(f"[...document.querySelectorAll({selector!r})].map(it => it.textContent)")

    def drag(self, points, button="left"):
        """The pause keeps the next press from being the second half of a double click."""
        steps = [("mousePressed", points[0])] + [("mouseMoved", point) for point in points[1:]]
        for kind, (x, y) in steps + [("mouseReleased", points[-1])]:
            self.send("Input.dispatchMouseEvent", type=kind, x=x, y=y, button=button, clickCount=1)
        self.send("Input.dispatchMouseEvent", type="mouseMoved", x=0, y=0)
        time.sleep(0.6)

    def click(self, label):
        """Presses the first button whose label starts with this, in the open dialog if there is one."""
        self.drag([self.run(f"""{{
            const part = document.activeElement.closest("dialog") ?? document;
            const button = [...part.querySelectorAll("button")]
                .find(it => (it.ariaLabel ?? it.textContent).startsWith({label!r}));
            button.scrollIntoView({{ block: "nearest" }});
            const box = button.getBoundingClientRect();
            [box.x + box.width / 2, box.y + box.height / 2]
        }}""")])

    def draw(self, places, button="left"):
        box = self.run("document.getElementById('chart').getBoundingClientRect().toJSON()")
        cell = box["width"] / 16
        self.drag([(box["x"] + x * cell, box["y"] + y * cell) for x, y in places], button)

    def choose(self, label):
        self.click("Levels")
        self.click(label)
