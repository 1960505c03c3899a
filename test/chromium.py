"""Opens the built site in Chromium, for the scripts that do what a page test can't."""
import contextlib
import functools
import http.server
import json
import os
import shutil
import signal
import subprocess
import sys
import tempfile
import threading
import time


class Host(http.server.SimpleHTTPRequestHandler):
    def log_message(self, *args):
        pass


class Tab:
    """Speaks the DevTools protocol over the browser's pipes. Each message ends with a zero byte."""

    def __init__(self, browser, address):
        self.browser, self.unread, self.last_id, self.session = browser, b"", 0, {}
        target = self.send("Target.createTarget", url="about:blank")
        self.session = self.send("Target.attachToTarget", flatten=True, **target)
        self.send("Emulation.setDeviceMetricsOverride",
                  width=1400, height=900, deviceScaleFactor=1, mobile=False)
        self.send("Page.navigate", url=address)

    def send(self, method, **params):
        self.last_id += 1
        request = {"id": self.last_id, "method": method, "params": params, **self.session}
        self.browser.stdin.write(json.dumps(request).encode() + b"\0")
        while True:
            while b"\0" not in self.unread:
                piece = self.browser.stdout.read(65536)
                assert piece, "Chromium has gone"
                self.unread += piece
            text, self.unread = self.unread.split(b"\0", 1)
            reply = json.loads(text)
            if reply.get("id") == self.last_id:
                assert "result" in reply, reply
                return reply["result"]

    def evaluate(self, code):
        reply = self.send("Runtime.evaluate", expression=code, returnByValue=True, awaitPromise=True)
        assert "exceptionDetails" not in reply, reply
        return reply["result"].get("value")

    def texts(self, selector):
        return self.evaluate(
            f"[...document.querySelectorAll({json.dumps(selector)})].map(it => it.textContent)")

    def wait_for(self, selector):
        """Returns the text of the first match, once there is one."""
        for _ in range(300):
            if found := self.texts(selector):
                return found[0]
            time.sleep(0.1)
        raise AssertionError(f"no {selector} appeared")

    def drag(self, selector, right=0, down=0, button="left"):
        """Presses on an element's middle, moves, and lets go. With no move, that's a click."""
        box = self.evaluate(
            f"document.querySelector({json.dumps(selector)}).getBoundingClientRect().toJSON()")
        x, y = box["x"] + box["width"] / 2, box["y"] + box["height"] / 2
        mouse = functools.partial(self.send, "Input.dispatchMouseEvent", button=button)
        mouse(type="mousePressed", x=x, y=y, clickCount=1)
        mouse(type="mouseMoved", x=x + right, y=y + down)
        mouse(type="mouseReleased", x=x + right, y=y + down, clickCount=1)
        self.evaluate("new Promise(requestAnimationFrame)")


@contextlib.contextmanager
def open_site(host=Host):
    """Yields a tab of 1400 by 900, with nothing stored. The script is skipped if there's no Chromium."""
    program = os.environ.get("CHROME_PATH") or shutil.which("chromium")
    if not program:
        with open(os.environ["SKIP_FILE"], "w") as skip:
            skip.write("Chromium isn't installed.")
        sys.exit()

    server = http.server.ThreadingHTTPServer(
        ("127.0.0.1", 0), functools.partial(host, directory=os.environ["SITE"]))
    threading.Thread(target=server.serve_forever, daemon=True).start()
    with tempfile.TemporaryDirectory(ignore_cleanup_errors=True) as profile:
        # Chromium reads requests from file 3, and writes replies to file 4.
        browser = subprocess.Popen(
            ["sh", "-c", 'exec "$@" 3<&0 4>&1 </dev/null >/dev/null 2>&1', "sh", program,
             "--headless", "--no-sandbox", "--remote-debugging-pipe", f"--user-data-dir={profile}"],
            stdin=subprocess.PIPE, stdout=subprocess.PIPE, bufsize=0, start_new_session=True)
        try:
            yield Tab(browser, f"http://127.0.0.1:{server.server_port}/")
        finally:
            os.killpg(browser.pid, signal.SIGTERM)
            browser.wait()
