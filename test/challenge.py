#!/usr/bin/env python3
"""If the browser refuses the clipboard, "Challenge a friend" shows its link, and leaves it there."""
import sys
import time

sys.dont_write_bytecode = True
from support.chromium import site_in_chromium
from support.visitor import FOR_24, HASTE, STEPS, expect, play

HELPERS = STEPS + HASTE + """
navigator.clipboard.writeText = async () => { throw new DOMException("Refused", "NotAllowedError") };
document.execCommand = () => false;

const message = () => document.body.innerText.match(/This browser wouldn't copy it.*/)?.[0];

async function challenge() {
  (await button("Challenge a friend")).click();
  return until(message);
}
"""

with site_in_chromium() as (browser, site):
    browser.open_tab(f"{site}/?show=7", HELPERS)
    play(browser, FOR_24)
    expected = f"This browser wouldn't copy it. The link is {site}/?show=7"
    expect(browser.run("challenge"), expected, "The message")
    time.sleep(30)
    expect(browser.run("message"), expected, "The message, 30 seconds later")
