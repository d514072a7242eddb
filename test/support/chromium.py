"""Opens the built site in Chromium, for the scripts in test/."""
import contextlib
import functools
import http.server
import json
import os
import shutil
import signal
import subprocess
import sys
import tempfile
import threading


class Chromium:
    """It's driven by the DevTools protocol over a pair of pipes. Calls go to the tab in `session`."""

    def __init__(self, profile):
        self.profile = profile
        self.start()

    def start(self):
        program = (
            os.environ.get("CHROME_PATH") or os.environ.get("CHROME") or shutil.which("chromium")
            or shutil.which("google-chrome") or sys.exit("This test needs Chromium.")
        )
        flags = ["--headless", "--remote-debugging-pipe", f"--user-data-dir={self.profile}"]
        flags += ["--disable-background-networking", "--hide-scrollbars"]
        if os.environ.get("STET_NO_BROWSER_SANDBOX") or os.geteuid() == 0:
            flags.append("--no-sandbox")

        # Chromium reads from descriptor 3, and writes to 4.
        self.process = subprocess.Popen(
            ["sh", "-c", 'exec "$@" 3<&0 4>&1 </dev/null >/dev/null 2>&1', "sh", program, *flags],
            stdin=subprocess.PIPE,
            stdout=subprocess.PIPE,
            start_new_session=True,
        )
        self.unread, self.last_id, self.session = b"", 0, {}

    def open_tab(self, address, helpers):
        """The helpers run before each page does. A window of its own keeps the tab's frames going."""
        self.session = {}
        tab = self.call("Target.createTarget", url="about:blank", newWindow=True)
        self.session = self.call("Target.attachToTarget", flatten=True, **tab)
        self.call("Page.enable")
        self.call("Page.addScriptToEvaluateOnNewDocument", source=helpers)
        self.visit(address)
        return self.session

    def visit(self, address):
        self.call("Page.navigate", url=address)
        self.wait_for(lambda message: message.get("method") == "Page.loadEventFired")

    def call(self, method, **params):
        self.last_id += 1
        request = {"id": self.last_id, "method": method, "params": params, **self.session}
        self.process.stdin.write(json.dumps(request).encode() + b"\0")
        self.process.stdin.flush()
        reply = self.wait_for(lambda message: message.get("id") == self.last_id)
        return reply["result"] if "result" in reply else sys.exit(f"{method}: {reply}")

    def wait_for(self, is_wanted):
        while True:
            while b"\0" not in self.unread:
                self.unread += self.process.stdout.read1() or sys.exit("Chromium has stopped.")
            text, self.unread = self.unread.split(b"\0", 1)
            if is_wanted(message := json.loads(text)):
                return message

    def run(self, function, *arguments):
        code = f"{function}(...{json.dumps(arguments)})"
        reply = self.call("Runtime.evaluate", expression=code, awaitPromise=True, returnByValue=True)
        if "exceptionDetails" in reply:
            sys.exit(f"{function}: {reply['exceptionDetails']}")
        return reply["result"].get("value")

    def resize(self, width, height, density=1):
        size = {"width": width, "height": height, "deviceScaleFactor": density, "mobile": False}
        self.call("Emulation.setDeviceMetricsOverride", **size)

    def set_colors(self, scheme, is_forced):
        self.call("Emulation.setEmulatedMedia", features=[
            {"name": "prefers-color-scheme", "value": scheme},
            {"name": "forced-colors", "value": "active" if is_forced else "none"},
        ])

    def screenshot(self):
        return self.call("Page.captureScreenshot", optimizeForSpeed=True)["data"]

    def close(self):
        self.process.stdin.close()
        self.process.wait()

    def kill(self):
        """Ends all of this browser's processes at once, as a crash would."""
        os.killpg(self.process.pid, signal.SIGKILL)
        self.process.wait()


class Site(http.server.SimpleHTTPRequestHandler):
    def log_message(self, *_):
        pass


@contextlib.contextmanager
def site_in_chromium():
    """Gives a new browser, and the site's address."""
    signal.alarm(600)  # If a script hangs, it ends, and so does Chromium when its pipe closes.
    files = functools.partial(Site, directory=os.environ["SITE"])
    server = http.server.ThreadingHTTPServer(("127.0.0.1", 0), files)
    threading.Thread(target=server.serve_forever, daemon=True).start()
    with tempfile.TemporaryDirectory(ignore_cleanup_errors=True) as profile:
        browser = Chromium(profile)
        try:
            yield browser, f"http://127.0.0.1:{server.server_port}"
        finally:
            browser.close()
