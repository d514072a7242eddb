#!/usr/bin/env python3
"""What only a real browser can show of the logbook: its speed, a dead heat, and a refusal."""
import json
import sys
import time

sys.dont_write_bytecode = True
from support.chromium import site_in_chromium
from support.visitor import FOR_6, FOR_24, HASTE, REFUSAL, STEPS, expect, play

WARNINGS = ["The logbook couldn't be read.", "This browser couldn't save the logbook."]

HELPERS = STEPS + """
// Saves the entries where storage.records keeps them, once the page has made that place.
async function fill(entries) {
  await openLogbook();
  await changeRecords(records => entries.forEach((body, at) => records.put(
    { key: `logbook/old-${at}`, name: "", type: "", lastModified: 0, body })));
}

const awaitRow = row => until(() => rows()[2].startsWith(row));
"""


def old_entry(at):
    """Half are calls. The guesses are all 6 notches too fast, and one in three is a swing."""
    number, place = divmod(at, 12)
    if place < 6:
        reel = {"setting": "alley" if place % 3 else "inn", "seed": at, "true_pace": 10}
        answer = {"guess": {"reel": reel, "pace": 16}}
    else:
        reel = {"setting": "viaduct", "seed": at, "build": "full_size"}
        answer = {"call": {"reel": reel, "verdict": "model" if place % 2 else "full_size"}}
    when = time.strftime("%Y-%m-%dT%H:%M:%S.000Z", time.gmtime(1_700_000_000 + at))
    return json.dumps({
        "reel": {"number": 1000 + number, "place": place},
        "stamp": {"time": when, "sitting": f"{number:036}"},
        "answer": answer,
    })


def a_long_logbook_opens_within_a_second(browser, site):
    browser.open_tab(site, HELPERS)
    browser.run("fill", [old_entry(at) for at in range(12_000)])

    # It's opened as soon as the page is, so this times the reading too. Other tests share the
    # machine, so the quickest of a few tries counts.
    times = []
    for _ in range(5):
        browser.visit(site)
        times.append(round(browser.run("openLogbook")))
    print("With 12,000 answers, the logbook opened in these many ms:", times)
    expect(min(times) < 1000, True, "It opens within a second")
    expect(len(browser.run("texts", ".mark")), 60, "The marks")
    figures = "13.9 m/s² 19% First 12: 19% Latest 12: 19%"
    counts = ["Falls 4,000", "Swings 2,000", "All 6,000"]
    expect(browser.run("rows"), [f"{count} {figures}" for count in counts], "The rows")
    expect(browser.run("texts", ".tallies dd")[0], "3,000 of 6,000", "The calls")
    browser.run("clear")


def tabs_that_answer_at_once_log_each_reel_once(browser, site):
    """Two tabs have the same reel, which they get right and 6 notches wrong. A third has its own."""
    tabs = []
    for number in [7, 7, 137]:
        tabs.append(browser.open_tab(f"{site}/?show={number}", HELPERS))
        browser.run("choose", "Start the show")

    moment = round(time.time() * 1000) + 2000
    for browser.session, pace in zip(tabs, [-17, -11, -19]):
        browser.run("chooseAt", moment, "That looks natural", pace)
    for browser.session in tabs:
        browser.run("awaitButton", "Next")

    time.sleep(2)  # Each tab has yet to hear of the others' answers.
    told, books = [], []
    for browser.session in tabs:
        browser.run("openLogbook")
        browser.run("awaitRow", "All 2 ")
        told.append(browser.run("texts", ".seen") == ["Seen before, so not logged."])
        books.append(browser.run("rows")[:2])

    expect(told, [told[0], not told[0], False], "Who was told that it had been seen")
    swings = "Swings 1 13.9 m/s² 19%" if told[0] else "Swings 1 9.8 m/s² 0%"
    expect(books, [["Falls 1 9.8 m/s² 0%", swings]] * 3, "The logbooks")


def a_browser_that_refuses_storage_still_plays(browser, site):
    browser.open_tab(site, HELPERS + REFUSAL)
    play(browser, FOR_6, up_to="report 2")
    expect(browser.run("texts", ".trouble"), WARNINGS, "The warnings")


def a_refused_logbook_and_its_best_last_only_for_the_visit(browser, site):
    browser.open_tab(f"{site}/?show=7", HELPERS + HASTE + REFUSAL)
    play(browser, FOR_24)
    expect(browser.run("texts", ".trouble, .best"), [*WARNINGS, "Your best is 24."], "The credits")
    browser.run("openLogbook")
    expect(browser.run("rows")[2], "All 6 9.8 m/s² 0%", "The logbook")

    browser.visit(f"{site}/?show=7")
    browser.run("openLogbook")
    expect(browser.run("rows")[2], "All None yet", "The next visit's logbook")
    browser.run("choose", "Close")
    play(browser, FOR_6)
    expect(browser.run("texts", ".best"), ["Your best is 6."], "The next visit's credits")


for check in [
    a_long_logbook_opens_within_a_second,
    tabs_that_answer_at_once_log_each_reel_once,
    a_browser_that_refuses_storage_still_plays,
    a_refused_logbook_and_its_best_last_only_for_the_visit,
]:
    with site_in_chromium() as (browser, site):
        check(browser, site)
