#!/usr/bin/env python3
"""In any colors, the page shows the true result. This looks at screenshots of the built site."""
import sys

sys.dont_write_bytecode = True
from support.chromium import site_in_chromium
from support.visitor import HASTE, STEPS, expect, screens_of_show

HELPERS = STEPS + HASTE + """
const boxes = selector => all(selector).map(it => it.getBoundingClientRect());

let shot;

async function look(png) { shot = await decode(png) }

function lightAt(x, y) {
  const at = 4 * (Math.floor(y * devicePixelRatio) * shot.width + Math.floor(x * devicePixelRatio));
  return (shot.data[at] + shot.data[at + 1] + shot.data[at + 2]) / 765;
}

// Whether a point of a box, given as shares of its size, stands out from what's just above the box.
function isInked(box, across, down, contrast = 0.4) {
  const light = lightAt(box.x + across * box.width, box.y + down * box.height);
  return Math.abs(light - lightAt(box.x - 1, box.y - 2)) > contrast;
}

// However faint it is, a star that's filled in counts as solid.
const stars = () =>
  boxes(".stars > *").map(box => isInked(box, 0.5, 0.45, 0.1) ? "solid" : "hollow");

function shapeIn(box) {
  if (!isInked(box, 0.5, 0.5)) return "nothing";
  if (box.height < 3) return "line";
  return isInked(box, 0.22, 0.3) ? "disc" : "triangle";
}

function readChart() {
  const [plot] = boxes(".chart ol");
  const middle = plot.y + plot.height / 2;
  const paper = lightAt(plot.x + 1, plot.y + 1);
  const hasLineAt = x =>
    [-1, -0.5, 0, 0.5].some(dy => Math.abs(lightAt(x, middle + dy) - paper) > 0.4);
  const side = box => Math.sign(Math.round(middle - box.y - box.height / 2));
  return {
    line: boxes(".chart li").every(column => hasLineAt(column.x + 2)),
    marks: boxes(".chart .mark").map(box => [shapeIn(box), side(box)]),
    legend: boxes(".legend i").map(shapeIn),
  };
}

// The smallest parts of the page, or of its dialog, that can be told from what's around them.
function partsThatShow() {
  const parts = [...(document.querySelector("dialog") ?? document.body).querySelectorAll(":not(canvas)")];
  return parts.flatMap((part, at) => {
    const box = part.getBoundingClientRect();
    if (part.children.length || !part.checkVisibility() || box.width * box.height < 2) return [];
    let least = 1, most = 0;
    for (let y = box.top - 1; y < box.bottom + 1; y += 0.5) {
      for (let x = box.left - 1; x < box.right + 1; x += 0.5) {
        least = Math.min(least, lightAt(x, y));
        most = Math.max(most, lightAt(x, y));
      }
    }
    return most - least > 0.3 ? [`${at} ${part.cloneNode().outerHTML}`] : [];
  });
}

// Waits for whatever is fading or rolling in.
const settle = async () => { await Promise.all(document.getAnimations().map(it => it.finished)) };
"""

# Each is the device's scheme, and whether its colors are forced.
COLORS = [("dark", False), ("light", False), ("dark", True), ("light", True)]

# These are 143, 57, 44, 82, 113 and 80 rpm.
PACES = [30, -2, -11, 11, 22, 10]

# The stars that those earn in show 7, and then its first three trick reels', out of the most.
STARS = {
    "report 1": (0, 3), "report 2": (1, 3), "report 3": (2, 3),
    "report 4": (3, 3), "report 5": (3, 3), "report 6": (3, 3),
    "report 7": (0, 2), "report 8": (0, 2), "report 9": (2, 2),
}

CHART = {
    "line": True,
    "marks": [["triangle", 1], ["disc", 1], ["disc", 1], ["triangle", 0], ["disc", 0], ["disc", 0]],
    "legend": ["disc", "triangle", "line"],
}


def read_in_each_of_the_colors(browser, reading):
    for colors in COLORS:
        browser.set_colors(*colors)
        browser.run("settle")
        browser.run("look", browser.screenshot())
        yield colors, browser.run(reading)


def expect_in_any_colors(browser, reading, expected, what):
    for colors, seen in read_in_each_of_the_colors(browser, reading):
        expect(seen, expected, f"{what}, in the colors {colors}")


def expect_nothing_to_vanish(browser, what):
    (_, usual), *others = read_in_each_of_the_colors(browser, "partsThatShow")
    expect(len(usual) > 10, True, f"{what} has parts that show")
    for colors, seen in others:
        expect([part for part in usual if part not in seen], [], f"{what} loses, in {colors}")


with site_in_chromium() as (browser, site):
    browser.open_tab(f"{site}/?show=7", HELPERS)
    browser.resize(390, 820, density=2)
    expect_nothing_to_vanish(browser, "The title")
    for screen in screens_of_show(browser, PACES):
        if screen in STARS:
            earned, most = STARS[screen]
            expected = ["solid"] * earned + ["hollow"] * (most - earned)
            expect_in_any_colors(browser, "stars", expected, f"The stars of {screen}")
        if screen in ["reel 1", "report 2", "reel 7", "report 9", "credits"]:
            expect_nothing_to_vanish(browser, f"The screen of {screen}")

    browser.run("openLogbook")
    expect_nothing_to_vanish(browser, "The logbook")
    expect_in_any_colors(browser, "readChart", CHART, "The chart")
