# Reviews

## 2027-01-09, of f8ce589

### Bugs, worst first

**1. A new best score is lost if the browser is killed soon after, and that show can't earn it back.**
- Input: in a new Chromium profile, open `/?show=7`. Guess -17, -9, -15, 11, 22 and 10, and answer
  "A model" six times. The credits say "Your best is 24." Wait 30 seconds, kill the browser's
  processes with SIGKILL, as a crash would, and play the same show on the same profile.
- Right answer: "Your best is 24." README.md says that the logbook keeps the best score along with
  the answers, and that the page says so if it can't be saved.
- What happened: the logbook still had the show's answers, but the credits said "You have no best
  score yet", and "With reels seen before, this show can't set the best." There was no warning.
- Such a best was lost in each of five runs, with the kill 2 to 30 seconds after the credits. In one
  of them an older best of 6 came back in place of the 24. It survived a kill after 90 seconds, and
  a normal exit.
- Clearing goes wrong in the same way. With a best of 6, choose "Clear the logbook" and "Clear it",
  and kill the browser 3 seconds later. The answers stayed gone, but the 6 was back.

**2. A best score that can't be read is passed over without a word.** This is minor, since it takes
damaged storage.
- Input: set `most-stars` in localStorage to `2x`, open `/?show=7`, and play it for 6 stars.
- Right answer: a warning, as for a damaged answer. README.md counts the best score as part of the
  logbook, and says "If the logbook can't be read or saved, the page says so".
- What happened: no warning at the title or the credits, which said "Your best is 6."

### For the owner to decide

- **Stars are stricter on the slow side, in the percentages that the page shows.** On show 7's first
  reel, "26% too fast" earns a star and "23% too slow" earns none. "16% too fast" earns two, and
  "16% too slow" one. In notches the two sides are equal. README.md promised a star within about
  25%, and now gives both sides. Likewise, one guess that's "23% too slow" is logged as a typical
  miss of 30%, as the logbook's ticket asked.
- **A replay can set the best while answers can't be read.** README.md allows that for one damaged
  answer, and it happens. It also happens when the whole logbook is refused for a visit: replaying
  show 7 raised the best from 6 to 9, under the warning that the logbook couldn't be read.
- **Clearing a logbook that's refused forgets only the best.** The rows say "None yet", under the
  warnings that it couldn't be read or saved. On the next good visit, the answers are all back.
- **The clock tower's swing doesn't always get back before the film ends,** as README.md says. That's
  so in 23 of shows 0 to 299. In show 66's second reel, it takes 5.0 s and the film holds 4.5 s.
- **Counting gives directions away,** as README.md says, and most in a drill of four. If its first
  two reels start the same way, the other two are known.
- Odd lengths for a drill are still refused. README.md has that question.

### What was tried, with nothing else found

All but the clock tower's count was on the built site, in Chromium.
- A drill of each kind of speed reel at each length, with random guesses. Its length, settings,
  balance and stars were right, as were the logbook's rows for all 80 reels, worked out separately.
- Fifteen entries in the "Reels" box. It also takes `+6`, which isn't quite "plain digits".
- Show numbers that are negative, past 2^53, at the ends of 64 bits, or not numbers.
- About 3,200 random clicks, double clicks and keys. All 148 answers were logged once, with no error.
- Keys with the focus on the slider, on the page and in a dialog, and with Caps Lock.
- A replay after Back, a frozen tab, clearing from another tab in mid-show, a damaged answer, and
  clearing 12,000 answers, which took about a second.
- Pictures of a drill in four small windows. In 14 sizes, a double click on "Clear the logbook"
  can't land on "Clear it".

Not tried: other browsers, a real touch screen, and listening to the pianist.
