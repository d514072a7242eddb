# Reviews

The four bugs below have since been fixed, as has the scrolling on a short phone. README.md has the
questions that the owner has settled.

## 2027-01-09, of f8ce589

### Bugs, worst first

**1. A new best score is lost if the browser is killed soon after, and that show can't earn it back.**
- Input: in a new Chromium profile, open `/?show=7`. Guess -17, -9, -15, 11, 22 and 10, and answer
  "A model" six times. The credits say "Your best is 24." Wait 30 seconds, kill the browser's
  processes with SIGKILL, as a crash would, and play the same show on the same profile.
- Right answer: "Your best is 24." README.md says that the logbook keeps the best score along with
  the answers, and that the page says so if it can't be saved.
- What happened: the logbook still had the show's answers, but the credits said "You have no best
  score yet", and "With reels seen before, this show can't set the best." There was no warning.
- Such a best was lost in each of five runs, with the kill 2 to 30 seconds after the credits. In one
  of them an older best of 6 came back in place of the 24. It survived a kill after 90 seconds, and
  a normal exit.
- Clearing goes wrong in the same way. With a best of 6, choose "Clear the logbook" and "Clear it",
  and kill the browser 3 seconds later. The answers stayed gone, but the 6 was back.

**2. A best score that can't be read is passed over without a word.** This is minor, since it takes
damaged storage.
- Input: set `most-stars` in localStorage to `2x`, open `/?show=7`, and play it for 6 stars.
- Right answer: a warning, as for a damaged answer. README.md counts the best score as part of the
  logbook, and says "If the logbook can't be read or saved, the page says so".
- What happened: no warning at the title or the credits, which said "Your best is 6."

### For the owner to decide

- **Stars are stricter on the slow side, in the percentages that the page shows.** On show 7's first
  reel, "26% too fast" earns a star and "23% too slow" earns none. "16% too fast" earns two, and
  "16% too slow" one. In notches the two sides are equal. README.md promised a star within about
  25%, and now gives both sides. Likewise, one guess that's "23% too slow" is logged as a typical
  miss of 30%, as the logbook's ticket asked.
- **A replay can set the best while answers can't be read.** README.md allows that for one damaged
  answer, and it happens. It also happens when the whole logbook is refused for a visit: replaying
  show 7 raised the best from 6 to 9, under the warning that the logbook couldn't be read.
- **Clearing a logbook that's refused forgets only the best.** The rows say "None yet", under the
  warnings that it couldn't be read or saved. On the next good visit, the answers are all back.
- **The clock tower's swing doesn't always get back before the film ends,** as README.md says. That's
  so in 23 of shows 0 to 299. In show 66's second reel, it takes 5.0 s and the film holds 4.5 s.
- **Counting gives directions away,** as README.md says, and most in a drill of four. If its first
  two reels start the same way, the other two are known.
- Odd lengths for a drill are still refused. README.md has that question.

### What was tried, with nothing else found

All but the clock tower's count was on the built site, in Chromium.
- A drill of each kind of speed reel at each length, with random guesses. Its length, settings,
  balance and stars were right, as were the logbook's rows for all 80 reels, worked out separately.
- Fifteen entries in the "Reels" box. It also takes `+6`, which isn't quite "plain digits".
- Show numbers that are negative, past 2^53, at the ends of 64 bits, or not numbers.
- About 3,200 random clicks, double clicks and keys. All 148 answers were logged once, with no error.
- Keys with the focus on the slider, on the page and in a dialog, and with Caps Lock.
- A replay after Back, a frozen tab, clearing from another tab in mid-show, a damaged answer, and
  clearing 12,000 answers, which took about a second.
- Pictures of a drill in four small windows. In 14 sizes, a double click on "Clear the logbook"
  can't land on "Clear it".

Not tried: other browsers, a real touch screen, and listening to the pianist.

## 2027-01-09, a second review, of 23bbebe

The code is the same as for the review above, whose two bugs are still open.

### Bugs, worst first

**1. In a narrow window that's wider than it's tall, the film is too small to play by.** That's the
shape of half a phone's screen, and of a laptop's at a high zoom.
- Input: open `/?show=7` in a window of 360×320, start the show, and play to the credits.
- Right answer: a film in which the fall and the stated size can be seen, and credits that can be
  read, with scrolling if need be. SPEC.md asks for all three. README.md says that the page fits
  windows from 320 pixels wide, with no caption off to one side or on top of another.
- What happened: the film was 53×39 pixels. After the answer, the two films were 26×20 each, and
  their captions ran into each other. The credits' card was as small, so the gravity was unreadable.
- At 412×380 the film was 102×76, and the credits were still unreadable. At 320×200, which is what
  400% zoom makes of 1280×800, the film was 15×11, and its caption ran off the left edge.

**2. In high-contrast mode, every answer shows full stars, and the logbook's chart is blank.**
- Input: turn on forced colors, as Windows' contrast themes do. Here that was Chromium's emulation of
  `forced-colors: active`. Open `/?show=7`, guess 143 rpm on the first reel, and answer "A model"
  on the seventh. Both earn nothing. Open the logbook at the credits.
- Right answer: no stars by either report, and a chart with six marks, as README.md describes.
- What happened: "Pure slapstick! ★★★" and "No, that one was full size. ★★", with every star solid
  white, just as for a perfect answer. Only the header's count was right. The chart was an empty
  box, with no marks and no line of true speed, and its legend had no symbols.

### For the owner to decide

- **On a short phone, the credits open scrolled past the gravity.** At 375×553, the last "Next"
  leaves the page 271 pixels down, with the figure and "You seem to believe" out of sight above. At
  360×640 half of the figure is cut off. The page likewise scrolls most of "Your speed" away after
  a guess at 375×553. Scrolling up shows both, and README.md promises no scrolling only at 390×760.
- **A very slow guess never lands beside the true speed.** Its film starts over whenever the true
  one does. On show 7's fifth reel at 25 rpm, the report says that the fall "took 2.45 s here", but
  in 20 seconds no apple on "Your speed" got much more than halfway down.
- **On a phone, the messages from "Challenge a friend" lie over the buttons.** At 390×760 they hid
  "Another show", and took the click that was meant for it. Each has a button to dismiss it.

### What was tried, with nothing else found

All of it was on the built site, in Chromium.
- The motion that's drawn, timed by the browser's clock, for show 7's six speed reels at their true
  paces. Falls came to 9.80 or 9.81 m/s², and both swing reels took the time that their reports
  give. That held at 60 frames a second, and at 15 to 23 with the processor slowed 8 times.
- Double clicks on "Next", with the processor slowed up to 20 times. None of 25 answered a reel.
- A best score saved by e073771, and a logbook by f9fe5a5, opened by today's build. The figures were
  the same, a replay was "seen before", and an old tab that was left open took in a drill of twelve.
- Answers with the device's clock at 2099, 1970, today and 2300, and clearing the site's data in
  mid-show.
- Rhythms from 25 to 143 rpm on Z and X, two by emulated touch, and seven whole shows by touch.
- The timing of the pianist's notes at both ends of the pace, after quick toggling, and after Back.
- A whole show over plain HTTP, the challenge's text and link, and a refused clipboard.
- The focus as a drill starts, arrow keys under "How to play", a 24-pixel default font, and windows
  with scroll bars.

Not tried: other browsers, a real phone or contrast theme, a screen reader, and listening to the
pianist.
