#!/usr/bin/env python3
"""The best score outlasts a browser that's killed, and so does clearing it."""
import sys
import time

sys.dont_write_bytecode = True
from support.chromium import site_in_chromium
from support.visitor import FOR_6, FOR_24, HASTE, STEPS, expect


def open_show(browser, site, number):
    return browser.open_tab(f"{site}/?show={number}", STEPS + HASTE)


def crash(browser):
    time.sleep(3)
    browser.kill()
    browser.start()


def restart(browser):
    browser.close()
    browser.start()


def clear(browser):
    browser.run("openLogbook")
    browser.run("clear")
    browser.run("choose", "Close")


def expect_credits(browser, best, reels):
    expect(browser.run("texts", ".best, .trouble"), [f"Your best is {best}."], "The credits")
    browser.run("openLogbook")
    expect(browser.run("rows")[2].split()[:2], ["All", str(reels)], "The logbook")


def a_new_best_outlasts_a_crash(browser, site):
    open_show(browser, site, 7)
    browser.run("play", FOR_24)
    crash(browser)
    open_show(browser, site, 137)
    browser.run("play", FOR_6)
    expect_credits(browser, best=24, reels=12)


def clearing_outlasts_a_crash(browser, site):
    open_show(browser, site, 7)
    browser.run("play", FOR_24)
    restart(browser)
    open_show(browser, site, 7)
    clear(browser)
    crash(browser)
    open_show(browser, site, 137)
    browser.run("play", FOR_6)
    expect_credits(browser, best=6, reels=6)


for check in [
    a_new_best_outlasts_a_crash,
    clearing_outlasts_a_crash,
]:
    with site_in_chromium() as (browser, site):
        check(browser, site)
