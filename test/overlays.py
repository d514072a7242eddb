#!/usr/bin/env python3
"""Nothing that the page lays over the picture hides it.

A page test can read a canvas, but not what's on top of one. So this opens the built site in
Chromium, paints the canvas a flat color, and looks at how much of that reaches a screenshot.
"""
import sys

sys.dont_write_bytecode = True
from support.chromium import site_in_chromium
from support.visitor import FOR_6, HASTE, STEPS, screens_of_show

# Phones, tablets and desktops, with some on either side of each size at which the layout changes.
WINDOWS = [
    (1280, 800), (390, 760), (667, 375), (320, 568), (360, 700), (544, 800), (545, 800),
    (768, 1024), (961, 1200), (480, 320), (568, 320), (740, 360), (844, 390), (1000, 300),
    (500, 490), (672, 490), (673, 490), (1089, 620), (1920, 1080), (320, 200), (360, 320),
    (412, 380), (320, 320), (560, 200), (1000, 200), (320, 550),
]

# In these, each screen is looked at again in forced colors.
FORCED_WINDOWS = [(1280, 800), (390, 760), (320, 200)]

# The ground is this share of the picture, and every part has to keep this share of its contrast.
GROUND = 1 / 8
LEAST_CONTRAST = 1 / 2

HELPERS = STEPS + HASTE + """
// While a picture is looked at, the page's frames are held back, so that it doesn't paint over the
// flat color.
let picture = null, heldBack = [];
const hastyFrame = requestAnimationFrame;
window.requestAnimationFrame = callback =>
  hastyFrame(time => picture ? heldBack.push(callback) : callback(time));

async function lookAt(film) {
  await new Promise(requestAnimationFrame);
  picture = all(".screen canvas")[film];
}

function lookAway() {
  picture = null;
  for (const callback of heldBack.splice(0)) requestAnimationFrame(callback);
}

async function paint(color, showsHeads) {
  const sheet = new CSSStyleSheet();
  sheet.replaceSync(showsHeads ? "" : ".stage::after { visibility: hidden !important }");
  document.adoptedStyleSheets = [sheet];
  const pen = picture.getContext("2d");
  pen.resetTransform();
  pen.fillStyle = color;
  pen.fillRect(0, 0, pen.canvas.width, pen.canvas.height);
  picture.scrollIntoView({ block: "center", behavior: "instant" });
  await new Promise(realFrame);
}

function pixels(png) {
  const box = picture.getBoundingClientRect();
  const [left, top] = [Math.ceil(box.left), Math.ceil(box.top)];
  return decode(png, [left, top, Math.floor(box.right) - left, Math.floor(box.bottom) - top]);
}

// How far up the picture the heads reach, and the least contrast that's left anywhere without
// them. The picture's corners are rounded off, so a few pixels there are left out.
async function measure(...pngs) {
  const [seen, white, black] = await Promise.all(pngs.map(pixels));
  const { width, height } = seen;
  let reach = 0, contrast = 1;
  for (let y = 0; y < height; y++) {
    for (let x = 0; x < width; x++) {
      if (Math.min(x, width - 1 - x) + Math.min(y, height - 1 - y) < 12) continue;
      for (let at = 4 * (y * width + x), end = at + 3; at < end; at++) {
        if (Math.abs(seen.data[at] - white.data[at]) > 2) reach = Math.max(reach, 1 - y / height);
        contrast = Math.min(contrast, (white.data[at] - black.data[at]) / 255);
      }
    }
  }
  return [reach, contrast];
}
"""


def photograph(browser, color, shows_heads):
    browser.run("paint", color, shows_heads)
    return browser.screenshot()


def faults_of(browser, stage, film=0):
    browser.run("lookAt", film)
    browser.set_colors("light", is_forced=True)
    yield from faults_in_windows(browser, f"{stage}, in forced colors,", FORCED_WINDOWS)
    browser.set_colors("light", is_forced=False)
    yield from faults_in_windows(browser, stage, WINDOWS)
    browser.run("lookAway")


def faults_in_windows(browser, stage, windows):
    for width, height in windows:
        browser.resize(width, height)
        shots = [("white", True), ("white", False), ("black", False)]
        reach, contrast = browser.run("measure", *[photograph(browser, *shot) for shot in shots])
        if reach > GROUND:
            yield f"{stage} at {width}×{height}: the heads reach {reach:.0%} of the way up"
        if contrast < LEAST_CONTRAST:
            yield f"{stage} at {width}×{height}: a part is dimmed by {1 - contrast:.0%}"


def faults_in_show(browser, address):
    browser.open_tab(address, HELPERS)
    for screen in screens_of_show(browser, FOR_6):
        if screen == "reel 1":
            yield from faults_of(browser, "A speed reel")
        elif screen == "report 1":
            yield from faults_of(browser, "The guess")
            yield from faults_of(browser, "The true speed", film=1)
        elif screen == "reel 7":
            yield from faults_of(browser, "A trick reel")


def main():
    with site_in_chromium() as (browser, site):
        faults = list(faults_in_show(browser, f"{site}/?show=7"))

    if faults:
        sys.exit("\n".join(faults))


main()
