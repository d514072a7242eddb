#!/usr/bin/env python3
"""The best score outlasts a browser that's killed, and so does clearing it."""
import random
import sys
import time

sys.dont_write_bytecode = True
from support.chromium import site_in_chromium
from support.visitor import FOR_6, FOR_24, HASTE, STEPS, expect, play

DAMAGED = "Some of the logbook couldn't be read."

HELPERS = STEPS + HASTE + """
const readLocal = () => ({ ...localStorage });

function writeLocal(contents) {
  localStorage.clear();
  Object.assign(localStorage, contents);
}

// Earlier versions kept the best here, and one may still be open in another tab.
function saveOldBest(text) {
  const other = document.body.appendChild(document.createElement("iframe"));
  other.contentWindow.localStorage.setItem("most-stars", text);
}

// Saves are made in order, so this one ends after those that the page has asked for.
async function awaitSaves() {
  await pause(100);
  await changeRecords(() => {});
}
"""


def open_show(browser, site, number):
    return browser.open_tab(f"{site}/?show={number}", HELPERS)


def crash(browser):
    time.sleep(3)
    browser.kill()
    browser.start()


def restart(browser):
    browser.close()
    browser.start()


def clear(browser):
    browser.run("openLogbook")
    browser.run("clear")
    browser.run("choose", "Close")


def expect_credits(browser, best, reels):
    expect(browser.run("texts", ".best, .trouble"), [f"Your best is {best}."], "The credits")
    browser.run("openLogbook")
    expect(browser.run("rows")[2].split()[:2], ["All", str(reels)], "The logbook")


def a_new_best_outlasts_a_crash(browser, site):
    open_show(browser, site, 7)
    play(browser, FOR_24)
    crash(browser)
    open_show(browser, site, 137)
    play(browser, FOR_6)
    expect_credits(browser, best=24, reels=12)


def clearing_outlasts_a_crash(browser, site):
    open_show(browser, site, 7)
    play(browser, FOR_24)
    restart(browser)
    open_show(browser, site, 7)
    clear(browser)
    crash(browser)
    open_show(browser, site, 137)
    play(browser, FOR_6)
    expect_credits(browser, best=6, reels=6)


def clearing_a_damaged_best_outlasts_a_crash(browser, site):
    open_show(browser, site, 7)
    browser.run("saveOldBest", "2x")
    restart(browser)
    open_show(browser, site, 7)
    browser.run("openLogbook")
    expect(browser.run("texts", ".logbook .trouble"), [DAMAGED], "The warning")
    browser.run("clear")
    crash(browser)
    open_show(browser, site, 7)
    play(browser, FOR_6)
    expect_credits(browser, best=6, reels=6)


def tabs_that_finish_at_once_keep_the_higher_score(browser, site):
    tabs = []
    for number, paces in [(7, FOR_24), (137, FOR_6)]:
        tabs.append(open_show(browser, site, number))
        play(browser, paces, up_to="report 12")

    moment = round(time.time() * 1000) + 1000
    for browser.session in tabs:
        browser.run("chooseAt", moment, "Next")
    browser.run("awaitButton", "Another show")
    crash(browser)
    open_show(browser, site, 1)
    play(browser, FOR_6)
    expect_credits(browser, best=24, reels=18)


def the_best_is_the_highest_since_clearing_whatever_happens(browser, site):
    """Each round draws some events, crashes, and plays a show to read the best.

    Killing a browser is slow, so these crashes only do what a real one may: they put localStorage
    back as it was before one of the round's events.
    """
    draw = random.Random(1)
    scores, history = [], []
    open_show(browser, site, 0)
    for number in range(1, 17):
        moments = [browser.run("readLocal")]
        for event in draw.choices(["old best", "clear"], k=draw.randint(1, 4)):
            if event == "clear":
                clear(browser)
                scores = []
            else:
                scores.append(draw.choice([0, 10, 20, 27, 30]))
                browser.run("saveOldBest", str(scores[-1]))
            browser.run("awaitSaves")
            history.append((event, scores[-1:]))
            moments.append(browser.run("readLocal"))

        browser.visit(f"{site}/nowhere")
        browser.run("writeLocal", draw.choice(moments[:-1]))
        browser.visit(f"{site}/?show={number}")
        play(browser, [draw.randint(-20, 20) for _ in range(6)])
        browser.run("awaitSaves")
        scores.append(int(browser.run("texts", ".report h2")[0].split()[0]))
        history.append(("crash and play", scores[-1:]))
        expected = [f"Your best is {max(scores)}."]
        expect(browser.run("texts", ".best, .trouble"), expected, f"After {history}")


for check in [
    a_new_best_outlasts_a_crash,
    clearing_outlasts_a_crash,
    clearing_a_damaged_best_outlasts_a_crash,
    tabs_that_finish_at_once_keep_the_higher_score,
    the_best_is_the_highest_since_clearing_whatever_happens,
]:
    with site_in_chromium() as (browser, site):
        check(browser, site)
