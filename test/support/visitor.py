"""Steps that the scripts in test/ share."""
import sys

# These run in the page.
STEPS = """
const pause = ms => new Promise(done => setTimeout(done, ms));
const texts = selector => [...document.querySelectorAll(selector)].map(it => it.innerText);
const rows = () => texts(".logbook tbody tr").map(row => row.replace(/\\s+/g, " ").trim());

async function until(find) {
  for (const end = Date.now() + 60000; Date.now() < end; await pause(5)) {
    if (find()) return find();
  }
  throw new Error(`it never came true: ${find}`);
}

const button = label => until(
  () => [...document.querySelectorAll("button:enabled")].find(it => it.innerText == label));

// A stage takes no answer until it has settled, so this presses until the button goes.
async function choose(label, pace) {
  const found = await button(label);
  if (pace != null) pedal(pace);
  await until(() => (found.click(), !found.isConnected));
}

// Returns the milliseconds from the click to the chart's first frame.
async function openLogbook() {
  const opener = await button("Logbook"), start = performance.now();
  opener.click();
  await until(() => document.querySelector(".chart"));
  await new Promise(requestAnimationFrame);
  await pause(0);
  return performance.now() - start;
}

async function clear() {
  (await button("Clear the logbook")).click();
  await choose("Clear it");
  await until(() => rows()[2] == "All None yet");
}

function pedal(pace) {
  const slider = document.querySelector("input");
  slider.value = pace;
  slider.dispatchEvent(new Event("input", { bubbles: true }));
}

// Plays from the title to the credits, with these guesses and "A model" six times.
async function play(paces) {
  await playToLastAnswer(paces);
  await choose("Next");
  await awaitCredits();
}

const awaitCredits = async () => { await button("Another show") };

async function playToLastAnswer(paces) {
  await choose("Start the show");
  for (const pace of paces) {
    await choose("That looks natural", pace);
    await choose("Next");
  }
  await choose("Start part two");
  await choose("A model");
  for (let reel = 1; reel < 6; reel++) {
    for (const label of ["Next", "A model"]) await choose(label);
  }
}
"""

# With this, the films' clock races, and each stage has settled by its second frame.
HASTE = """
const realFrame = requestAnimationFrame.bind(window);
window.requestAnimationFrame = callback => realFrame(time => callback(time * 50));
"""

# With this, the browser refuses the logbook, and the page soon shows both of its warnings.
REFUSAL = """
IDBFactory.prototype.open = () => { throw new DOMException("Refused", "SecurityError") };
"""

# The first earns 24 stars in show 7, and the second 6 in any show.
FOR_24 = [-17, -9, -15, 11, 22, 10]
FOR_6 = [0] * 6


def expect(actual, expected, what):
    if actual != expected:
        sys.exit(f"{what}: expected {expected}, and got {actual}")
