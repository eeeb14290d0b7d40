"""Drives the built site in Chromium, for what a page test can't emulate."""
import contextlib
import http.server
import json
import os
import subprocess
import tempfile
import threading


class Tab:
    def __init__(self, address, browser):
        self.address, self.requests, self.replies = address, browser.stdin, messages(browser.stdout)
        self.session = {}
        target = self.call("Target.createTarget", url="about:blank")
        self.session = self.call("Target.attachToTarget", flatten=True, **target)

    def call(self, method, **params):
        """Calls a method of the DevTools protocol, and passes over any events."""
        message = {"id": 1, "method": method, "params": params, **self.session}
        self.requests.write(json.dumps(message).encode() + b"\0")
        reply = next(it for it in self.replies if "id" in it)
        if "error" in reply:
            raise RuntimeError(reply["error"])
        return reply["result"]

    def run(self, script):
        """Gives the value of some JavaScript, which may be a promise."""
        reply = self.call("Runtime.evaluate", expression=script, awaitPromise=True, returnByValue=True)
        if "exceptionDetails" in reply:
            raise RuntimeError(reply["exceptionDetails"])
        return reply["result"].get("value")

    def settle(self):
        self.run("new Promise(done => requestAnimationFrame(() => requestAnimationFrame(done)))")

    def visit(self, path):
        self.call("Page.navigate", url=self.address + path)
        while not self.run("!!document.querySelector('main')"):
            self.settle()

    def key(self, key, text=None, modifiers=0, **more):
        """Presses a key, which makes this text, if any."""
        event = {"key": key, "modifiers": modifiers, **more}
        down = {"type": "keyDown", "text": text} if text else {"type": "rawKeyDown"}
        self.call("Input.dispatchKeyEvent", **down, **event)
        self.call("Input.dispatchKeyEvent", type="keyUp", **event)


def messages(pipe):
    rest = b""
    while chunk := pipe.read(1 << 16):
        *whole, rest = (rest + chunk).split(b"\0")
        yield from map(json.loads, whole)


class Host(http.server.SimpleHTTPRequestHandler):
    def translate_path(self, path):
        file = os.path.join(os.environ["SITE"], path.lstrip("/"))
        return file if os.path.isfile(file) else os.path.join(os.environ["SITE"], "index.html")

    def log_message(self, *_):
        pass


@contextlib.contextmanager
def open_tab():
    server = http.server.ThreadingHTTPServer(("127.0.0.1", 0), Host)
    threading.Thread(target=server.serve_forever, daemon=True).start()
    chromium = os.environ.get("CHROME") or os.environ.get("CHROME_PATH") or "chromium"
    with tempfile.TemporaryDirectory(ignore_cleanup_errors=True) as profile:
        flags = ["--headless", "--remote-debugging-pipe", f"--user-data-dir={profile}"]
        if os.geteuid() == 0:
            flags.append("--no-sandbox")  # Chromium won't start as root without this.

        # It takes requests on descriptor 3, and replies on 4.
        command = ["sh", "-c", 'exec "$@" 3<&0 4>&1 >/dev/null 2>&1', "sh", chromium, *flags]
        with subprocess.Popen(command, stdin=subprocess.PIPE, stdout=subprocess.PIPE, bufsize=0) as browser:
            try:
                yield Tab(f"http://127.0.0.1:{server.server_port}", browser)
            finally:
                browser.terminate()
