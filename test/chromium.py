"""Drives Chromium through its debugging pipe, for what a page test can't do."""
import fcntl
import functools
import http.server
import json
import os
import select
import shutil
import signal
import subprocess
import sys
import threading
import time

CHROMIUM = os.environ.get("CHROME_PATH") or shutil.which("chromium")


class Browser:
    """One tab at the page. The whole browser is killed at the end of its `with`."""

    def __init__(self, profile, address):
        (reads, self.commands), (replies, writes) = os.pipe(), os.pipe()

        # Chromium wants its ends as 3 and 4, so they're first moved out of the way of those.
        ends = [fcntl.fcntl(end, fcntl.F_DUPFD, 10) for end in (reads, writes)]
        self.process = subprocess.Popen(
            ["bash", "-c", f'exec "$@" 3<&{ends[0]} 4>&{ends[1]}', "bash", CHROMIUM, "--headless",
             "--no-sandbox", "--disable-background-networking", "--remote-debugging-pipe",
             f"--user-data-dir={profile}"],
            pass_fds=ends, start_new_session=True, stderr=subprocess.DEVNULL)
        for end in [reads, writes, *ends]:
            os.close(end)
        self.replies, self.unread = replies, b""
        self.session = {}
        target = self.call("Target.createTarget", url=address)
        self.session = self.call("Target.attachToTarget", flatten=True, **target)

    def __enter__(self):
        return self

    def __exit__(self, *_):
        os.killpg(self.process.pid, signal.SIGKILL)
        self.process.wait()

    def call(self, method, **params):
        message = {"id": 1, "method": method, "params": params, **self.session}
        os.write(self.commands, json.dumps(message).encode() + b"\0")
        while "id" not in (reply := self.read_message()):
            pass
        return reply.get("result", {})

    def read_message(self):
        while b"\0" not in self.unread:
            if not select.select([self.replies], [], [], 60)[0]:
                sys.exit("Chromium took over a minute to answer")
            self.unread += os.read(self.replies, 1 << 20) or sys.exit("Chromium stopped answering")
        message, self.unread = self.unread.split(b"\0", 1)
        return json.loads(message)

    def run(self, expression):
        reply = self.call("Runtime.evaluate", expression=expression, awaitPromise=True, returnByValue=True)
        return reply.get("result", {}).get("value")

    def visit(self, address):
        self.call("Page.navigate", url=address)
        deadline = time.monotonic() + 20
        while self.run("document.readyState == 'complete' && location.href") != address:
            if time.monotonic() > deadline:
                sys.exit(f"{address} didn't load")
            time.sleep(0.01)

    def open_at(self, address, career):
        """Loads the page with this career as its only save."""
        self.visit(address + "flag.svg")
        self.call("Storage.clearDataForOrigin", origin=address.rstrip("/"), storageTypes="all")

        # The save goes where the first version kept it, from which the page carries it over.
        self.run(f"localStorage.setItem('career', {json.dumps(json.dumps(career))})")
        self.visit(address)


class QuietHandler(http.server.SimpleHTTPRequestHandler):
    def log_message(self, *_):
        pass


def serve(site):
    handler = functools.partial(QuietHandler, directory=site)
    server = http.server.ThreadingHTTPServer(("127.0.0.1", 0), handler)
    threading.Thread(target=server.serve_forever, daemon=True).start()
    return f"http://127.0.0.1:{server.server_address[1]}/"


def skip_without_chromium():
    if not CHROMIUM:
        with open(os.environ["SKIP_FILE"], "w") as reason:
            reason.write("Chromium isn't installed")
        sys.exit()
