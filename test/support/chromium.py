"""Serves the built site on the loopback address, and drives Chromium through its DevTools pipe.

The scripts use this for what a page test can't arrange: when frames come, the browser's font size,
its rules about sound, and a reset of its graphics.
"""
import functools
import http.server
import json
import os
import shutil
import signal
import subprocess
import sys
import tempfile
import threading
import time

LONGEST_RUN_SECONDS = 600


class QuietHandler(http.server.SimpleHTTPRequestHandler):
    def log_message(self, *_):
        pass


def find_chromium():
    names = [os.environ.get("CHROME"), os.environ.get("CHROME_PATH"), "chromium", "google-chrome"]
    for name in filter(None, names):
        if path := shutil.which(name):
            return path
    with open(os.environ["SKIP_FILE"], "w") as reason:
        reason.write("Chromium isn't installed.")
    sys.exit(0)


class Chromium:
    def __init__(self, *flags):
        program = find_chromium()
        signal.signal(signal.SIGALRM, lambda *_: sys.exit("The script took too long."))
        signal.alarm(LONGEST_RUN_SECONDS)
        handler = functools.partial(QuietHandler, directory=os.environ["SITE"])
        self.server = http.server.ThreadingHTTPServer(("127.0.0.1", 0), handler)
        threading.Thread(target=self.server.serve_forever, daemon=True).start()
        self.profile = tempfile.TemporaryDirectory(ignore_cleanup_errors=True)

        # Chromium reads commands from file 3, and writes to file 4. Its sandbox won't run as root.
        self.process = subprocess.Popen(
            ["sh", "-c", 'exec "$@" 3<&0 4>&1 </dev/null >/dev/null 2>&1', "sh", program]
            + ["--headless", "--remote-debugging-pipe", f"--user-data-dir={self.profile.name}"]
            + (["--no-sandbox"] if os.geteuid() == 0 else [])
            + list(flags),
            stdin=subprocess.PIPE,
            stdout=subprocess.PIPE,
        )
        self.unread = b""
        self.last_id = 0

    def __enter__(self):
        return self

    def __exit__(self, *_):
        self.process.terminate()
        self.process.wait()
        self.server.shutdown()
        self.profile.cleanup()

    def send(self, method, session=None, **params):
        self.last_id += 1
        command = {"id": self.last_id, "method": method, "params": params}
        if session:
            command["sessionId"] = session
        self.process.stdin.write(json.dumps(command).encode() + b"\0")
        self.process.stdin.flush()
        while True:
            while b"\0" not in self.unread:
                more = self.process.stdout.read1()
                assert more, "Chromium has gone"
                self.unread += more
            text, self.unread = self.unread.split(b"\0", 1)
            reply = json.loads(text)
            if reply.get("id") == self.last_id:
                assert "error" not in reply, f"{method}: {reply['error']}"
                return reply["result"]


class Tab:
    """The game, opened in a browser profile of its own. `before` runs ahead of the page's script."""

    def __init__(self, browser, game, before="", size=(1280, 800)):
        self.browser = browser
        self.context = browser.send("Target.createBrowserContext")["browserContextId"]
        target = browser.send("Target.createTarget", url="about:blank", browserContextId=self.context)
        self.session = browser.send("Target.attachToTarget", flatten=True, **target)["sessionId"]
        self.send("Page.enable")
        self.resize(*size)

        # The save is dated far enough ahead that none of its time has gone.
        save = json.dumps(json.dumps({"game": game, "played_until": "2096-01-01T00:00:00Z"}))
        source = f"localStorage.ruffle ??= {save};\n{before}"
        self.send("Page.addScriptToEvaluateOnNewDocument", source=source)
        self.send("Page.navigate", url=f"http://127.0.0.1:{browser.server.server_port}/")
        assert self.comes_true("!!document.querySelector('#work')", 60), "the game didn't open"

    def __enter__(self):
        return self

    def __exit__(self, *_):
        self.browser.send("Target.disposeBrowserContext", browserContextId=self.context)

    def send(self, method, **params):
        return self.browser.send(method, self.session, **params)

    def run(self, code):
        reply = self.send("Runtime.evaluate", expression=code, awaitPromise=True, returnByValue=True)
        assert "exceptionDetails" not in reply, reply["exceptionDetails"]
        return reply["result"].get("value")

    def comes_true(self, condition, seconds):
        deadline = time.monotonic() + seconds
        while not self.run(condition):
            if time.monotonic() > deadline:
                return False
            time.sleep(0.05)
        return True

    def set_font_size(self, pixels):
        self.send("Page.setFontSizes", fontSizes={"standard": pixels})

    def resize(self, width, height, pixel_ratio=1):
        self.send(
            "Emulation.setDeviceMetricsOverride",
            width=width,
            height=height,
            deviceScaleFactor=pixel_ratio,
            mobile=False,
        )
