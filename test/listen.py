#!/usr/bin/env python3
"""Opens the built page in Chromium with listen/listener.js, which listens to its speakers.

A page test can't hear Web Audio, so this one is a script. It runs the trials in listen/beats.js,
or in the file there that its argument names.
"""
import http.server
import json
import os
import queue
import shutil
import signal
import subprocess
import sys
import tempfile
import threading
from pathlib import Path

site = Path(os.environ["SITE"])
listener = Path(__file__).parent / "listen" / "listener.js"
trials = listener.with_name(sys.argv[1] if sys.argv[1:] else "beats.js")
reports = queue.Queue()


class Handler(http.server.SimpleHTTPRequestHandler):
    def __init__(self, *args):
        super().__init__(*args, directory=site)

    def do_GET(self):
        if self.path == "/listener.js":
            self.reply("text/javascript", listener.read_bytes() + trials.read_bytes())
        elif self.path.startswith("/?"):
            page = (site / "index.html").read_bytes()
            first = b'<script src="/listener.js"></script><script'
            self.reply("text/html", page.replace(b"<script", first, 1))
        else:
            super().do_GET()

    def do_POST(self):
        report = json.loads(self.rfile.read(int(self.headers["Content-Length"])))
        self.reply("text/plain", b"")
        reports.put(report)

    def reply(self, content_type, body):
        self.send_response(200)
        self.send_header("Content-Type", f"{content_type}; charset=utf-8")
        self.end_headers()
        self.wfile.write(body)

    def log_message(self, *args):
        pass


def find_chromium():
    names = [os.environ.get("CHROME_PATH"), os.environ.get("CHROME")]
    names += ["chromium", "chromium-browser", "chrome-headless-shell", "google-chrome"]
    found = [shutil.which(name) for name in names if name]
    return next(filter(None, found), None) or sys.exit("This needs Chromium.")


def count_failures():
    failures = 0
    while True:
        report = reports.get(timeout=180)
        print(f"{report['title']}: {report['failure'] or 'ok'}", flush=True)
        failures += bool(report["failure"])
        if report["isLast"]:
            return failures


server = http.server.ThreadingHTTPServer(("127.0.0.1", 0), Handler)
threading.Thread(target=server.serve_forever, daemon=True).start()
with tempfile.TemporaryDirectory(ignore_cleanup_errors=True) as profile:
    flags = ["--headless", "--mute-audio", "--disable-background-networking"]
    flags += [f"--user-data-dir={profile}", "--autoplay-policy=no-user-gesture-required"]
    if os.environ.get("STET_NO_BROWSER_SANDBOX"):
        flags.append("--no-sandbox")
    address = f"http://127.0.0.1:{server.server_port}/?trial=0"
    browser = subprocess.Popen(
        [find_chromium(), *flags, address], stderr=subprocess.DEVNULL, start_new_session=True
    )
    try:
        sys.exit(1 if count_failures() else 0)
    finally:
        os.killpg(browser.pid, signal.SIGKILL)
        browser.wait()
