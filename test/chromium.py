"""Serves the page and drives a real Chromium, for the scripts in this folder.

It has no #! line, so it isn't run as a test.
"""
import fcntl
import functools
import http.server
import json
import os
import select
import shutil
import signal
import subprocess
import sys
import tempfile
import threading
import time

PATIENCE = 60
CHROMIUM = os.environ.get("CHROME_PATH") or shutil.which("chromium")
NAME_FIELD = "document.querySelector('[aria-label=\"Issue name\"]')"
SAMPLE = "Weekly Comet No. 7"


def skip_without_chromium():
    if not CHROMIUM:
        with open(os.environ["SKIP_FILE"], "w") as reason:
            reason.write("there's no Chromium")
        sys.exit()


def scratch_folder():
    """A killed Chromium may still be writing to it as it's removed."""
    return tempfile.TemporaryDirectory(ignore_cleanup_errors=True)


class Browser:
    """One run of Chromium with one tab, which is killed on leaving the `with`."""

    def __init__(self, profile):
        its_input, self.requests = os.pipe()
        self.replies, its_output = os.pipe()

        def connect():
            moved = [fcntl.fcntl(end, fcntl.F_DUPFD, 10) for end in (its_input, its_output)]
            os.dup2(moved[0], 3)
            os.dup2(moved[1], 4)

        flags = ["--headless", "--remote-debugging-pipe", "--disable-background-networking"]
        if os.environ.get("STET_NO_BROWSER_SANDBOX") or os.geteuid() == 0:
            flags.append("--no-sandbox")
        self.process = subprocess.Popen(
            [CHROMIUM, *flags, f"--user-data-dir={profile}"],
            preexec_fn=connect, close_fds=False, start_new_session=True,
            stdout=subprocess.DEVNULL, stderr=subprocess.DEVNULL,
        )
        os.close(its_input)
        os.close(its_output)
        self.unread, self.last_id, self.session = b"", 0, {}

    def __enter__(self):
        tab = self.call("Target.createTarget", url="about:blank")
        self.session = self.call("Target.attachToTarget", flatten=True, **tab)
        return self

    def __exit__(self, *_):
        if self.process.returncode is None:
            os.killpg(self.process.pid, signal.SIGKILL)
            self.process.wait()
        os.close(self.requests)
        os.close(self.replies)

    def quit(self):
        self.session = {}
        self.call("Browser.close")
        self.process.wait(PATIENCE)

    def call(self, method, **params):
        self.last_id += 1
        request = {"id": self.last_id, "method": method, "params": params, **self.session}
        os.write(self.requests, json.dumps(request).encode() + b"\0")
        while True:
            while b"\0" not in self.unread:
                is_ready = select.select([self.replies], [], [], PATIENCE)[0]
                more = os.read(self.replies, 1 << 16) if is_ready else b""
                assert more, f"Chromium didn't answer {method}"
                self.unread += more
            message, self.unread = self.unread.split(b"\0", 1)
            reply = json.loads(message)
            if reply.get("id") == self.last_id:
                return reply.get("result", {})

    def run(self, script):
        reply = self.call("Runtime.evaluate", expression=script, awaitPromise=True)
        return reply.get("result", {}).get("value")

    def wait_for(self, script, wanted):
        deadline = time.monotonic() + PATIENCE
        while (found := self.run(script)) != wanted:
            assert time.monotonic() < deadline, f"expected {wanted!r}, and found {found!r}"
            time.sleep(0.05)

    def open_page(self, url, expected_name):
        self.call("Page.navigate", url=url)
        self.wait_for(f"{NAME_FIELD}?.value", expected_name)

    def rename(self, name):
        self.run(f"{NAME_FIELD}.focus(); {NAME_FIELD}.select()")
        self.call("Input.insertText", text=name)
        self.call("Input.dispatchKeyEvent", type="keyDown", key="Enter", text="\r")
        self.wait_for("document.querySelector('[aria-label=Undo]').disabled", False)


class QuietHandler(http.server.SimpleHTTPRequestHandler):
    def log_message(self, *_):
        pass


def serve(site):
    handler = functools.partial(QuietHandler, directory=site)
    server = http.server.ThreadingHTTPServer(("127.0.0.1", 0), handler)
    threading.Thread(target=server.serve_forever, daemon=True).start()
    return f"http://127.0.0.1:{server.server_port}/"
