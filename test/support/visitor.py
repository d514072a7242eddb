"""Steps that the scripts in test/ share."""
import sys

# These run in the page.
STEPS = """
const pause = ms => new Promise(done => setTimeout(done, ms));
const all = selector => [...document.querySelectorAll(selector)];
const texts = selector => all(selector).map(it => it.innerText);
const rows = () => texts(".logbook tbody tr").map(row => row.replace(/\\s+/g, " ").trim());

async function until(find) {
  for (const end = Date.now() + 60000; Date.now() < end; await pause(5)) {
    if (find()) return find();
  }
  throw new Error(`it never came true: ${find}`);
}

const button = label => until(() => all("button:enabled").find(it => it.innerText == label));
const awaitButton = async label => { await button(label) };

// A stage takes no answer until it has settled, so this presses until the button goes.
async function choose(label, pace) {
  const found = await button(label);
  if (pace != null) pedal(pace);
  await until(() => (found.click(), !found.isConnected));
}

// This returns at once, so that several tabs can be told to press at the same moment. A timer can
// be late, so the last of the wait is spent watching the clock.
function chooseAt(moment, label, pace) {
  if (pace != null) pedal(pace);
  pause(moment - Date.now() - 30).then(() => {
    while (Date.now() < moment);
    return choose(label);
  });
}

// Returns the milliseconds from the click to the chart's first frame.
async function openLogbook() {
  const opener = await button("Logbook"), start = performance.now();
  opener.click();
  await until(() => document.querySelector(".chart"));
  await new Promise(requestAnimationFrame);
  await pause(0);
  return performance.now() - start;
}

async function clear() {
  (await button("Clear the logbook")).click();
  await choose("Clear it");
  await until(() => rows()[2] == "All None yet");
}

function pedal(pace) {
  const slider = document.querySelector("input");
  slider.value = pace;
  slider.dispatchEvent(new Event("input", { bubbles: true }));
}

// Opens the place where storage.records keeps its records, and waits until a change to it is saved.
async function changeRecords(change) {
  const opening = indexedDB.open("stet-files/");
  await new Promise(done => opening.onsuccess = done);
  const batch = opening.result.transaction("files", "readwrite");
  change(batch.objectStore("files"));
  await new Promise(done => batch.oncomplete = done);
  opening.result.close();
}

// Gives the pixels of a screenshot, or of one rectangle in it.
async function decode(png, rectangle) {
  const bytes = Uint8Array.from(atob(png), letter => letter.charCodeAt(0));
  const image = await createImageBitmap(new Blob([bytes]));
  const pen = new OffscreenCanvas(image.width, image.height).getContext("2d");
  pen.drawImage(image, 0, 0);
  return pen.getImageData(...rectangle ?? [0, 0, image.width, image.height]);
}
"""

# With this, the films' clock races, and each stage has settled by its second frame.
HASTE = """
const realFrame = requestAnimationFrame.bind(window);
window.requestAnimationFrame = callback => realFrame(time => callback(time * 50));
"""

# With this, the browser refuses the logbook, and the page soon shows both of its warnings.
REFUSAL = """
IDBFactory.prototype.open = () => { throw new DOMException("Refused", "SecurityError") };
"""

# The first earns 24 stars in show 7, and the second 6 in any show.
FOR_24 = [-17, -9, -15, 11, 22, 10]
FOR_6 = [0] * 6


def presses_of_show(paces):
    """Each screen of a show after its title, in order, with the press that brings it up.

    A press is a button's label, and any pace to pedal first. The speed reels are guessed at these
    paces, and each trick reel is called a model.
    """
    presses = {}
    for number, pace in enumerate(paces, 1):
        presses[f"reel {number}"] = ("Start the show",) if number == 1 else ("Next",)
        presses[f"report {number}"] = ("That looks natural", pace)
    presses["intermission"] = ("Next",)
    for number in range(7, 13):
        presses[f"reel {number}"] = ("Start part two",) if number == 7 else ("Next",)
        presses[f"report {number}"] = ("A model",)
    presses["credits"] = ("Next",)
    return presses


def screens_of_show(browser, paces):
    """Plays a show from its title, and stops at each screen to give its name."""
    for screen, press in presses_of_show(paces).items():
        browser.run("choose", *press)
        yield screen


def play(browser, paces, up_to="credits"):
    for screen in screens_of_show(browser, paces):
        if screen == up_to:
            return
    sys.exit(f"A show has no screen called {up_to!r}.")


def expect(actual, expected, what):
    if actual != expected:
        sys.exit(f"{what}: expected {expected}, and got {actual}")
