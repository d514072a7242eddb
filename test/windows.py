#!/usr/bin/env python3
"""From 320×200 up, the film is large enough to play by, the cards can be read, and each screen
opens on what matters.

The built site is opened in a frame, which can take a new size far sooner than a window can.
"""
import random
import sys

sys.dont_write_bytecode = True
from support.chromium import site_in_chromium
from support.visitor import FOR_6, FOR_24, HASTE, REFUSAL, STEPS, expect, presses_of_show

HELPERS = STEPS + HASTE + """
const boxes = selector => all(selector).filter(it => it.checkVisibility()).map(boxOf);
const boxOf = it => Object.assign(it.getBoundingClientRect(), { name: it.innerText || it.className });

async function openFrame(address) {
  const frame = document.body.appendChild(document.createElement("iframe"));
  frame.style = "position: fixed; inset: 0; border: 0";
  frame.src = address;
  await new Promise(done => frame.onload = done);
}

const inFrame = (name, ...values) => frames[0][name](...values);

function press(label, pace) { return label == "Logbook" ? openLogbook() : choose(label, pace) }

function resize(width, height) {
  Object.assign(frameElement, { width, height });
  frameElement.getBoundingClientRect();
}

// The things that someone has to read, watch or press. None is inside another.
const PARTS = "h1, .progress > *, .tools button, figcaption > *, .screen, .intertitle, "
  + ".desk :is(h2, p, button, input, .best, .rider), .trouble";

const overlap = (a, b) => Math.min(a.right, b.right) - Math.max(a.left, b.left) > 0.1
  && Math.min(a.bottom, b.bottom) - Math.max(a.top, b.top) > 0.1;

const isInside = (a, b) => a.left >= b.left && a.right <= b.right
  && a.top >= b.top && a.bottom <= b.bottom;

const heightOf = parts =>
  Math.max(...parts.map(it => it.bottom)) - Math.min(...parts.map(it => it.top));

// What a screen has to open on, in a window that's at least 550 pixels tall.
function essentials() {
  if (all(".credits").length) return boxes(".credits > :is(:nth-child(2), h2)");
  if (all(".intertitle").length) return boxes(".intertitle h2");
  return boxes(all(".stars").length ? ".screen, .report h2, .stars" : ".screen, figcaption > *");
}

// Presses a button with the page scrolled by this share, and gives what's then out of sight.
async function hiddenAfter(pressed, [width, height], share) {
  resize(width, height);
  scrollTo(0, share * (document.documentElement.scrollHeight - height));
  await press(...pressed);
  for (let frame = 0; frame < 2; frame++) await new Promise(realFrame);
  if (all("dialog[open]").length) return [];
  return essentials().filter(it => it.top < 0 || it.bottom > height).map(it => it.name);
}

function* misfits(width, height) {
  const films = boxes(".screen canvas"), parts = boxes(PARTS), [slider] = boxes(".desk input");
  for (const film of films) {
    if (film.width < (films.length == 1 ? 200 : 150)) yield `a film is ${film.width} wide`;
    if (film.height > height) yield `a film is ${film.height} tall`;
  }

  if (slider && height >= 320 && heightOf([...films, slider]) > height) {
    yield "the film and the slider can't be in view together";
  }

  if (height >= 550 && heightOf(essentials()) > height) yield "what matters doesn't fit at once";
  if (document.documentElement.scrollWidth > innerWidth) yield "the page scrolls sideways";
  for (const [at, part] of parts.entries()) {
    if (part.left < 0 || part.right > width) yield `"${part.name}" is off to one side`;
    for (const other of parts.slice(at + 1)) {
      if (overlap(part, other)) yield `"${part.name}" is on top of "${other.name}"`;
    }
  }

  for (const line of all(".intertitle :not(dl)")) {
    const words = new Range();
    words.selectNodeContents(line);
    if (parseFloat(getComputedStyle(line).fontSize) < 9) yield `"${line.innerText}" is too small`;
    if (!isInside(boxOf(words), boxes(".intertitle")[0])) yield `"${line.innerText}" spills out`;
  }
}

function misfitsIn(windows, scrollBar = 0) {
  for (const rolling of document.getAnimations()) rolling.finish();
  document.documentElement.style.paddingRight = `${scrollBar}px`;
  return windows.flatMap(([width, height]) => {
    resize(width, height);
    return [...misfits(width - scrollBar, height)].map(fault => `at ${width}×${height}, ${fault}`);
  });
}

// The widths or heights at which the style sheet changes the layout, and those on either side.
function breaks(side) {
  const rulesIn = ({ cssRules }) =>
    [...cssRules].flatMap(rule => [rule, ...rule instanceof CSSMediaRule ? rulesIn(rule) : []]);
  const rules = [...document.styleSheets].flatMap(rulesIn);
  const conditions = rules.map(rule => rule.conditionText).join().match(/[(][^()]*[)]/g);
  const rems = conditions.filter(it => it.includes(side)).join().match(/[0-9.]+(?=rem)/g);
  return rems.flatMap(size => [-1, 0, 1].map(step => size * 16 + step));
}
"""

WINDOWS = [(320, 200), (360, 320), (412, 380), (480, 320), (568, 320), (667, 375)]

# One screen of each kind. Of show 7's reels and reports, these have the longest words.
KINDS_OF_SCREEN = [
    "title", "reel 4", "report 4", "intermission", "report 9", "reel 12", "credits", "drill's end",
]


def windows_of_every_shape(browser):
    widths = {320, 1920, *browser.run("inFrame", "breaks", "width")}
    heights = {200, 320, 550, 1080, *browser.run("inFrame", "breaks", "height")}
    corners = [(width, height) for width in widths for height in heights]
    squares = [(side + step, side) for side in heights for step in [0, 1]]
    draw = random.Random(1)
    drawn = [(draw.randint(320, 1100), draw.randint(200, 900)) for _ in range(60)]
    return sorted({(width, height) for width, height in corners + squares + drawn if width >= 320})


def presses_of_drill():
    """A drill of models, from the credits, in the form that presses_of_show gives."""
    presses = {"logbook": ("Logbook",)}
    for number in range(1, 7):
        presses[f"drill's reel {number}"] = ("Drill models",) if number == 1 else ("Next",)
        presses[f"drill's report {number}"] = ("A model",)
    presses["drill's end"] = ("Next",)
    return presses


def open_show(browser, site, more_helpers=""):
    browser.open_tab(f"{site}/nowhere", HELPERS + more_helpers)
    browser.run("openFrame", "/?show=7")


def every_screen_fits(browser, site):
    open_show(browser, site)
    for screen, press in presses_of_show(FOR_24).items():
        browser.run("inFrame", "press", *press)
        for fault in browser.run("inFrame", "misfitsIn", WINDOWS):
            yield f"On the screen of {screen}, {fault}"


def each_kind_of_screen_fits_any_window(browser, site, more_helpers="", scroll_bar=0):
    open_show(browser, site, more_helpers)
    windows = windows_of_every_shape(browser)
    presses = {"title": None, **presses_of_show(FOR_6), **presses_of_drill()}
    expect(set(KINDS_OF_SCREEN) - set(presses), set(), "The screens that never come up")
    for screen, press in presses.items():
        if press:
            browser.run("inFrame", "press", *press)
        if screen in KINDS_OF_SCREEN:
            for fault in browser.run("inFrame", "misfitsIn", windows, scroll_bar):
                yield f"On the screen of {screen}, {fault}"


def they_fit_under_two_warnings_and_beside_a_scroll_bar(browser, site):
    return each_kind_of_screen_fits_any_window(browser, site, REFUSAL, scroll_bar=17)


def each_screen_opens_on_what_matters(browser, site):
    """Each press is made in a window of its own, from the page's top, its foot or between."""
    show, drill = presses_of_show(FOR_6), presses_of_drill()
    another_drill = {**drill, "drill's reel 1": ("Drill again",)}
    del another_drill["logbook"]
    another_show = {**show, "reel 1": ("Another show",)}
    sittings = [show, drill, another_drill, *[another_show] * 3]
    presses = [press for sitting in sittings for press in sitting.values()]

    draw = random.Random(1)
    for more_helpers in ["", REFUSAL]:
        open_show(browser, site, more_helpers)
        windows = [size for size in windows_of_every_shape(browser) if 550 <= size[1] <= 720]
        for press in presses:
            size, share = draw.choice([(320, 550), draw.choice(windows)]), draw.choice([0, 0.5, 1])
            for name in browser.run("inFrame", "hiddenAfter", press, size, share):
                yield f"After {press} at {size}, {name!r} is out of sight"


faults = []
for check in [
    every_screen_fits,
    each_kind_of_screen_fits_any_window,
    they_fit_under_two_warnings_and_beside_a_scroll_bar,
    each_screen_opens_on_what_matters,
]:
    with site_in_chromium() as (browser, site):
        faults += check(browser, site)

if faults:
    sys.exit("\n".join(faults[:40] + [f"There are {len(faults)} faults in all."]))
