"""Serves the built site and drives Chromium. What's in the page is left to player.py."""
import contextlib
import functools
import http.server
import json
import os
import signal
import socket
import subprocess
import tempfile
import threading


class Browser:
    """Speaks the DevTools protocol, in which each message is JSON that ends in a zero byte."""

    def __init__(self, profile, address):
        self.profile, self.address = profile, address
        self.start()

    def start(self):
        self.pipe, theirs = socket.socketpair()
        self.pipe.settimeout(60)
        self.unread = b""
        command = [
            "sh", "-c", 'exec "$@" 3<&0 4>&0', "sh", os.environ.get("CHROME_PATH", "chromium"),
            "--headless", "--no-sandbox", "--remote-debugging-pipe", "--window-size=1280,800",
            f"--user-data-dir={self.profile}",
        ]
        self.process = subprocess.Popen(
            command, stdin=theirs, stderr=subprocess.DEVNULL, start_new_session=True
        )
        theirs.close()

    def kill(self):
        """All of its processes end at once, with no chance to save anything."""
        os.killpg(self.process.pid, signal.SIGKILL)
        self.process.wait()
        self.pipe.close()

    def call(self, method, params, **session):
        message = {"id": 1, "method": method, "params": params, **session}
        self.pipe.sendall(json.dumps(message).encode() + b"\0")
        while True:
            while b"\0" not in self.unread:
                chunk = self.pipe.recv(65536)
                assert chunk, "Chromium has gone"
                self.unread += chunk
            text, self.unread = self.unread.split(b"\0", 1)
            reply = json.loads(text)
            if "id" in reply:
                assert "result" in reply, reply
                return reply["result"]


class Tab:
    """Each has a window of its own, so that all are in sight."""

    def __init__(self, browser):
        self.browser = browser
        target = browser.call("Target.createTarget", {"url": "about:blank", "newWindow": True})
        self.session = browser.call("Target.attachToTarget", {"flatten": True, **target})
        self.call("Page.enable")

    def call(self, method, **params):
        return self.browser.call(method, params, **self.session)

    def run_in_every_page(self, code):
        self.call("Page.addScriptToEvaluateOnNewDocument", source=code, runImmediately=True)

    def run(self, code):
        reply = self.call("Runtime.evaluate", expression=code, awaitPromise=True, returnByValue=True)
        assert "exceptionDetails" not in reply, reply
        return reply["result"].get("value")


class Files(http.server.SimpleHTTPRequestHandler):
    def log_message(self, *_):
        pass


@contextlib.contextmanager
def open_browser():
    files = functools.partial(Files, directory=os.environ["SITE"])
    server = http.server.ThreadingHTTPServer(("127.0.0.1", 0), files)
    threading.Thread(target=server.serve_forever, daemon=True).start()
    with tempfile.TemporaryDirectory(ignore_cleanup_errors=True) as profile:
        browser = Browser(profile, f"http://127.0.0.1:{server.server_port}/")
        try:
            yield browser
        finally:
            browser.kill()
