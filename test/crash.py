#!/usr/bin/env python3
"""Kills the browser in the middle of a game, and checks that every day is still there.

A page test can't kill its browser, so this drives Chromium through its debugging pipe.
"""
import fcntl
import functools
import http.server
import json
import os
import shutil
import signal
import subprocess
import sys
import tempfile
import threading
import time

CHROMIUM = os.environ.get("CHROME_PATH") or shutil.which("chromium")
NEWS = 'document.querySelector(".gazette")?.textContent ?? ""'


class Browser:
    """One tab at the page. The whole browser is killed at the end of its `with`."""

    def __init__(self, profile, address):
        (reads, self.commands), (replies, writes) = os.pipe(), os.pipe()

        # Chromium wants its ends as 3 and 4, so they're first moved out of the way of those.
        ends = [fcntl.fcntl(end, fcntl.F_DUPFD, 10) for end in (reads, writes)]
        self.process = subprocess.Popen(
            ["bash", "-c", f'exec "$@" 3<&{ends[0]} 4>&{ends[1]}', "bash", CHROMIUM, "--headless",
             "--no-sandbox", "--disable-background-networking", "--remote-debugging-pipe",
             f"--user-data-dir={profile}"],
            pass_fds=ends, start_new_session=True, stderr=subprocess.DEVNULL)
        for end in [reads, writes, *ends]:
            os.close(end)
        self.replies = os.fdopen(replies, "rb")
        self.session = {}
        target = self.call("Target.createTarget", url=address)
        self.session = self.call("Target.attachToTarget", flatten=True, **target)

    def __enter__(self):
        return self

    def __exit__(self, *_):
        os.killpg(self.process.pid, signal.SIGKILL)
        self.process.wait()

    def call(self, method, **params):
        message = {"id": 1, "method": method, "params": params, **self.session}
        os.write(self.commands, json.dumps(message).encode() + b"\0")
        while True:
            reply = json.loads(b"".join(iter(self.read_byte, b"\0")))
            if "id" in reply:
                return reply.get("result", {})

    def read_byte(self):
        return self.replies.read(1) or sys.exit("Chromium stopped answering")

    def run(self, expression):
        return self.call("Runtime.evaluate", expression=expression).get("result", {}).get("value")

    def expect_news(self, start):
        deadline = time.monotonic() + 20
        while not (news := self.run(NEWS) or "").startswith(start):
            if time.monotonic() > deadline:
                sys.exit(f"expected {start!r}, but the page says {news!r}")
            time.sleep(0.1)
        return news

    def play_day(self, number):
        for label in ("Predict hold", "Raise our pole"):
            self.run(f"document.querySelector('[aria-label=\"{label}\"]').click()")
        news = self.expect_news(f"Day {number}.")
        time.sleep(1)
        return news


class QuietHandler(http.server.SimpleHTTPRequestHandler):
    def log_message(self, *_):
        pass


def serve(site):
    handler = functools.partial(QuietHandler, directory=site)
    server = http.server.ThreadingHTTPServer(("127.0.0.1", 0), handler)
    threading.Thread(target=server.serve_forever, daemon=True).start()
    return f"http://127.0.0.1:{server.server_address[1]}/"


def main():
    if not CHROMIUM:
        with open(os.environ["SKIP_FILE"], "w") as reason:
            reason.write("Chromium isn't installed")
        return

    address = serve(os.environ["SITE"])
    with tempfile.TemporaryDirectory(ignore_cleanup_errors=True) as profile:
        with Browser(profile, address) as browser:
            browser.expect_news("You are Flagmaster")
            browser.play_day(1)

            # Chromium writes a page's first save within five seconds, and holds later ones back.
            time.sleep(6)
            browser.play_day(2)
            news = browser.play_day(3)
            time.sleep(3)

        with Browser(profile, address) as browser:
            browser.expect_news(news)
            browser.play_day(4)


main()
