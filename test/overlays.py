#!/usr/bin/env python3
"""Nothing that the page lays over the picture hides it.

A page test can read a canvas, but not what's on top of one. So this opens the built site in
Chromium, paints the canvas a flat color, and looks at how much of that reaches a screenshot.
"""
import functools
import http.server
import json
import os
import shutil
import signal
import subprocess
import sys
import tempfile
import threading

# The three that the rule was stated for, and then those of layout.tests.
WINDOWS = [
    (1280, 800), (390, 760), (667, 375),
    (320, 568), (360, 700), (544, 800), (545, 800), (768, 1024), (961, 1200), (480, 320),
    (568, 320), (740, 360), (844, 390), (1000, 300), (500, 490), (672, 490), (673, 490),
    (1089, 620), (1920, 1080),
]

# The ground is this share of the picture, and every part has to keep this share of its contrast.
GROUND = 1 / 8
LEAST_CONTRAST = 1 / 2

# This runs before the page does. Frames then come only when they're asked for, so the page doesn't
# paint over the flat color.
HELPERS = """
let waiting = [], clock = 0;
const realFrame = requestAnimationFrame.bind(window);
window.requestAnimationFrame = callback => waiting.push(callback);
const pause = () => new Promise(done => setTimeout(done, 10));

// Of two screens, the second is the one that may be lower.
const picture = () => [...document.querySelectorAll(".screen canvas")].at(-1);

async function playASecond() {
  clock += 1000;
  for (const callback of waiting.splice(0)) callback(clock);
  await pause();
}

async function choose(label) {
  const find = () => [...document.querySelectorAll("button")].find(it => it.innerText == label);
  for (let tries = 0; !find() || !waiting.length; tries++) {
    if (tries == 1000) throw new Error(`there's no "${label}" to press`);
    await pause();
  }
  await playASecond();
  await playASecond();
  find().click();
  await playASecond();
}

async function paint(color, showsHeads) {
  const sheet = new CSSStyleSheet();
  sheet.replaceSync(showsHeads ? "" : ".stage::after { visibility: hidden !important }");
  document.adoptedStyleSheets = [sheet];
  const pen = picture().getContext("2d");
  pen.resetTransform();
  pen.fillStyle = color;
  pen.fillRect(0, 0, pen.canvas.width, pen.canvas.height);
  picture().scrollIntoView({ block: "center", behavior: "instant" });
  await new Promise(realFrame);
}

async function pixels(png) {
  const bytes = Uint8Array.from(atob(png), letter => letter.charCodeAt(0));
  const image = await createImageBitmap(new Blob([bytes]));
  const pen = new OffscreenCanvas(image.width, image.height).getContext("2d");
  pen.drawImage(image, 0, 0);
  const box = picture().getBoundingClientRect();
  const [left, top] = [Math.ceil(box.left), Math.ceil(box.top)];
  return pen.getImageData(left, top, Math.floor(box.right) - left, Math.floor(box.bottom) - top);
}

// How far up the picture the heads reach, and the least contrast that's left anywhere without
// them. The picture's corners are rounded off, so a few pixels there are left out.
async function measure(...pngs) {
  const [seen, white, black] = await Promise.all(pngs.map(pixels));
  const { width, height } = seen;
  let reach = 0, contrast = 1;
  for (let y = 0; y < height; y++) {
    for (let x = 0; x < width; x++) {
      if (Math.min(x, width - 1 - x) + Math.min(y, height - 1 - y) < 12) continue;
      for (let at = 4 * (y * width + x), end = at + 3; at < end; at++) {
        if (Math.abs(seen.data[at] - white.data[at]) > 2) reach = Math.max(reach, 1 - y / height);
        contrast = Math.min(contrast, (white.data[at] - black.data[at]) / 255);
      }
    }
  }
  return [reach, contrast];
}
"""


class Chromium:
    """One tab, driven by the DevTools protocol over a pair of pipes."""

    def __init__(self, profile):
        program = (
            os.environ.get("CHROME_PATH") or os.environ.get("CHROME") or shutil.which("chromium")
            or shutil.which("google-chrome") or sys.exit("This test needs Chromium.")
        )
        flags = ["--headless", "--remote-debugging-pipe", f"--user-data-dir={profile}"]
        flags += ["--disable-background-networking", "--hide-scrollbars"]
        if os.environ.get("STET_NO_BROWSER_SANDBOX") or os.geteuid() == 0:
            flags.append("--no-sandbox")

        # Chromium reads from descriptor 3, and writes to 4.
        self.process = subprocess.Popen(
            ["sh", "-c", 'exec "$@" 3<&0 4>&1 </dev/null >/dev/null 2>&1', "sh", program, *flags],
            stdin=subprocess.PIPE,
            stdout=subprocess.PIPE,
        )
        self.unread, self.last_id, self.session = b"", 0, {}
        tab = self.call("Target.createTarget", url="about:blank")
        self.session = self.call("Target.attachToTarget", flatten=True, **tab)

    def call(self, method, **params):
        self.last_id += 1
        request = {"id": self.last_id, "method": method, "params": params, **self.session}
        self.process.stdin.write(json.dumps(request).encode() + b"\0")
        self.process.stdin.flush()
        reply = self.wait_for(lambda message: message.get("id") == self.last_id)
        return reply["result"] if "result" in reply else sys.exit(f"{method}: {reply}")

    def wait_for(self, is_wanted):
        while True:
            while b"\0" not in self.unread:
                self.unread += self.process.stdout.read1() or sys.exit("Chromium has stopped.")
            text, self.unread = self.unread.split(b"\0", 1)
            if is_wanted(message := json.loads(text)):
                return message

    def run(self, function, *arguments):
        code = f"{function}(...{json.dumps(arguments)})"
        reply = self.call("Runtime.evaluate", expression=code, awaitPromise=True, returnByValue=True)
        if "exceptionDetails" in reply:
            sys.exit(f"{function}: {reply['exceptionDetails']}")
        return reply["result"].get("value")

    def close(self):
        self.process.stdin.close()
        self.process.wait()


class Site(http.server.SimpleHTTPRequestHandler):
    def log_message(self, *_):
        pass


def photograph(browser, color, shows_heads):
    browser.run("paint", color, shows_heads)
    return browser.call("Page.captureScreenshot", optimizeForSpeed=True)["data"]


def faults_of(browser, stage):
    for width, height in WINDOWS:
        size = {"width": width, "height": height, "deviceScaleFactor": 1, "mobile": False}
        browser.call("Emulation.setDeviceMetricsOverride", **size)
        shots = [("white", True), ("white", False), ("black", False)]
        reach, contrast = browser.run("measure", *[photograph(browser, *shot) for shot in shots])
        if reach > GROUND:
            yield f"{stage} at {width}×{height}: the heads reach {reach:.0%} of the way up"
        if contrast < LEAST_CONTRAST:
            yield f"{stage} at {width}×{height}: a part is dimmed by {1 - contrast:.0%}"


def faults_in_show(browser, address):
    browser.call("Page.enable")
    browser.call("Page.addScriptToEvaluateOnNewDocument", source=HELPERS)
    browser.call("Page.navigate", url=address)
    browser.wait_for(lambda message: message.get("method") == "Page.loadEventFired")
    browser.run("choose", "Start the show")
    yield from faults_of(browser, "A speed reel")
    browser.run("choose", "That looks natural")
    yield from faults_of(browser, "The true speed")
    for label in ["Next", "That looks natural"] * 5 + ["Next", "Start part two"]:
        browser.run("choose", label)
    yield from faults_of(browser, "A trick reel")
    browser.run("choose", "A model")  # This fails unless the reel was waiting for its answer.


def main():
    signal.alarm(600)  # If this hangs, it ends, and so does Chromium when its pipe closes.
    files = functools.partial(Site, directory=os.environ["SITE"])
    server = http.server.ThreadingHTTPServer(("127.0.0.1", 0), files)
    threading.Thread(target=server.serve_forever, daemon=True).start()
    with tempfile.TemporaryDirectory(ignore_cleanup_errors=True) as profile:
        browser = Chromium(profile)
        try:
            faults = list(faults_in_show(browser, f"http://127.0.0.1:{server.server_port}/?show=7"))
        finally:
            browser.close()

    if faults:
        sys.exit("\n".join(faults))


main()
