#!/usr/bin/env python3
"""Opens the built page on a host that no longer serves the worker's script, as after a lost
connection or a new release, and expects suggestions and a polygon all the same.

A page test can't do this, since its workers never fail to load.
"""
import http.server
import os
import queue
import shutil
import signal
import subprocess
import sys
import tempfile
import threading

SITE = os.environ["SITE"]

DRIVER = b"""
const sleep = ms => new Promise(wake => setTimeout(wake, ms));
async function appears(selector) {
  for (let tries = 0; tries < 200 && !document.querySelector(selector); tries++) await sleep(100);
  return document.querySelector(selector)?.textContent ?? `no ${selector}`;
}
const move = await appears(".suggestions .move");
[...document.querySelectorAll("[role=tab]")].find(tab => tab.textContent == "Export").click();
await fetch("/report", { method: "POST", body: `${move}\\n${await appears(".outcome")}` });
"""

reports = queue.Queue()
refused = []


class Host(http.server.SimpleHTTPRequestHandler):
    def __init__(self, *args):
        super().__init__(*args, directory=SITE)

    def do_GET(self):
        if "worker" in self.path:
            refused.append(self.path)
            self.send_error(404)
        elif self.path == "/driver.js":
            self.reply("text/javascript", DRIVER)
        elif self.path == "/":
            with open(os.path.join(SITE, "index.html"), "rb") as page:
                self.reply("text/html", page.read() + b'<script type="module" src="/driver.js"></script>')
        else:
            super().do_GET()

    def do_POST(self):
        reports.put(self.rfile.read(int(self.headers["Content-Length"])).decode())
        self.reply("text/plain", b"")

    def reply(self, kind, body):
        self.send_response(200)
        self.send_header("Content-Type", kind)
        self.end_headers()
        self.wfile.write(body)

    def log_message(self, *args):
        pass


chromium = os.environ.get("CHROME_PATH") or shutil.which("chromium")
if not chromium:
    with open(os.environ["SKIP_FILE"], "w") as skip:
        skip.write("Chromium isn't installed.")
    sys.exit()

host = http.server.ThreadingHTTPServer(("127.0.0.1", 0), Host)
threading.Thread(target=host.serve_forever, daemon=True).start()
with tempfile.TemporaryDirectory(ignore_cleanup_errors=True) as profile:
    browser = subprocess.Popen(
        [chromium, "--headless", "--no-sandbox", f"--user-data-dir={profile}",
         f"http://127.0.0.1:{host.server_port}/"],
        stderr=subprocess.DEVNULL, start_new_session=True)
    try:
        report = reports.get(timeout=55)
    finally:
        os.killpg(browser.pid, signal.SIGTERM)
        browser.wait()

assert refused, "the page never asked for a worker"
move, outcome = report.splitlines()
assert move.startswith("Move handle") and outcome.startswith("With 16 corners"), report
