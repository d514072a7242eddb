# Pedal the Projector

This is a game that trains your eye for gravity. You pedal a silent film's projector until things
fall, swing and splash as they do in life, and then you try to tell real scenes from slowed-down
models. It's a web page written in Stet, whose pages are experimental.

## Start it

You need Stet, and Node 22.15 or later. Run this in the project's folder, and then open
http://127.0.0.1:8080 in a browser.

    stet run --watch

## Play a show

A show has twelve short reels, which are generated afresh each time.

1. **The first six are speed reels,** which start too fast or too slow. Take the scale from the door
   or the person that's measured, and pedal until the scene looks natural. You can use the slider or
   the arrow keys, or tap a rhythm on Z and X. Once you've answered, the true speed plays alongside.
2. **The other six are trick reels.** Say whether each is full size or a model. The camera then
   pulls back to show the set, at the speed that things really happened there.
3. **The credits** state the gravity that you seem to believe in, and your stars out of 30.

A number in the address opens the same reels for everyone, so you can try this example. Open
http://127.0.0.1:8080/?show=7, and choose "Start the show". The first reel is "Hanging About", and
it runs at 60 rpm. Press the left arrow 13 times, which slows it to 41 rpm, and choose "That looks
natural". Its true speed of 37 rpm plays beside yours, and the report says:

> Very nearly. ★★☆
>
> You ran it 12% too fast, as if gravity were 12.4 m/s².
>
> A 5.1 m swing, there and back, takes 4.72 s in life, and took 4.20 s here.

**The logbook** keeps your first answer to each reel in this browser, along with your best score. It
gives your gravity and typical miss for falls and for swings, charts your latest 60 speed reels, and
counts your right calls. It also offers **drills,** which are fresh reels of just one kind: falls,
swings or models.

## What is proved, and what is only tested

The rules in bold must always hold. The proofs are mostly about the game's rules and not the page.
That the page passes on what you do, draws the result and saves it is only tested.

The *pace* is how fast you pedal. It moves in *notches* of about 3%, and 24 of them double the speed.
A reel looks natural at its *true pace*. A *prop* is a thing that falls or swings, and its *cue* is
the moment when it's let go. The *iris* is the black circle that opens and closes on each loop. Every
rule about a reel holds in a drill as it does in a show.

**Each scene is computed once, and pedaling changes only its playback rate.** It's proved that
pedaling leaves the film, the place in it and the answers alone, and that neither pedaling nor time
computes a film. Opening a show computes at most one, and so does each move to a new screen. A reel
keeps its own film, and after the answer the second screen has that same film, set to the true pace
or to the model's speed in the studio. The rate at which the films then run is only tested.

**Every scored scene has an object of stated size, and a visible free fall or swing.** It's proved
that each scene's plan has a door or a person in full view, at least a tenth as tall as the picture.
The plan also has a fall through a quarter of the picture's height or more, due while the iris is
fully open, or else a swing across at least a tenth of that height. What's drawn is only tested:
that props are where 9.81 m/s² puts them and stand out, and that the stated size is true. So is that
the audience hides only the picture's lowest eighth, and that nothing else dims a part by over half.

**Reels start too fast and too slow in equal numbers.** It's proved that half the speed reels start
too fast and half too slow, by 9 to 24 notches, and that each can be overshot by enough to lose a
star. Of six trick reels, one runs too fast, one runs too slow, and just three are full size. Each
reel opens at 60 rpm, and its film is ordered at the planned speed. That things move at that speed
is only tested. So is that each distance is drawn evenly and on its own, and that knowing just the
direction averages under 12.5 of 18 stars.

**Nothing around the film gives an answer away before it's in.** It's proved that until then no
second film runs, the studio isn't drawn, and the picture depends only on the film, the place in it
and how long the reel has been on. At the same pace, any two reels get through their films together.
The answer changes neither the scenery nor the cues, nor where a falling prop waits, in any frame
until half a second before its cue. A well slowed model's film differs from the real thing's only in
its water. The compiler checks that the rider, the pianist and the logbook can read nothing of the
game for themselves but the pace. It's only tested that the words, the controls, the open logbook,
and a reel's place and setting tell nothing.

**The score is fair.** It's proved that each reel is answered once and in order, with the pace or
the verdict that the game was given, and that an answered reel can be left after half a second. A
speed reel earns three stars at its true pace and none without pedaling, and a guess that's fewer
notches off never earns fewer. The exact stars, and the figures that are reported, are only tested.

**Until it's cleared, the logbook holds the first answer to each reel exactly once,** whatever is
reloaded, replayed or done in another tab. It's proved that, of the saved answers that can be read,
the logbook has the earliest dated for each reel, once, and nothing else. An answer is marked "Seen
before" just when its tab knew of another for that reel, or later finds an earlier one, and the mark
stays. It's also proved that the logbook is cleared only after you say yes. Dating, saving and
reading are only tested, as is that a logbook of 12,000 answers opens within a second.

**Until it's cleared, a best that you've had for 3 seconds outlasts any crash or other tab,** unless
the page warns you. Clearing lasts in the same way. It's proved that a show qualifies for the best
just when it reaches its credits with no reel seen before, and that a drill never does. Keeping the
highest score is only tested, partly by killing a real browser.

**A drill has just as many reels as were asked for.** A drill of models always has six. One of falls
or swings has as many as the logbook's "Reels" box says, and uses each setting that has its motion
at least once, and no other. That number must be 4, 6, 8, 10 or 12, since an odd one can't start too
fast and too slow equally often. All that is proved, and so is that a drill has no intermission or
credits, and ends only once every reel is answered. The box itself and the buttons are only tested.

These rules are only tested:

- **A show number always gives the same reels.**
- **In any colors, only the stars that you earned are solid, and the chart can be read.**
- **The page fits any window from 320×200 up.** It may scroll down, but never sideways, and nothing
  overlaps or spills from a card. A film that's alone or with a card is at least 200 pixels wide,
  each of a pair is at least 150, and none is taller than the window. No text on a card is under 9
  pixels. From 320 pixels tall, the whole film and the slider can be in view together, and at
  390×760 the credits need no scrolling.
- **From 320×550 up, each screen opens on what matters,** however the page was scrolled. That's a
  waiting reel's film and caption, an answer's two films and its heading and stars, and the credits'
  gravity and the line before it. The button that Enter presses may be out of sight below.

The proofs assume that making a film finishes, and those about the page rely on Stet's model of
pages. The proof about the iris needs a film's speed to be between a third of life's and three times
it, which is checked whenever a film is made. The page has been tried only in Chromium, and not with
a real phone, contrast theme or screen reader. Nobody has listened to the pianist.

## The other rules and limits

### Films

- Every film lasts 9 seconds at 60 rpm, and a setting's props are always let go on the same cues. A
  reel is too fast or too slow because of how it was shot. Nobody walks, since that would be a hint.
- Props wait in line on their ledge, and move up a place when one goes. They never jump, roll
  backward or touch. Each sets off from rest in the last half second before its cue, at a moment
  that does go with the film's speed, and then only gathers speed up to the brink.
- The slowest films hold only 4.5 seconds of life, so the clock tower's may end just before its
  swing gets back to where it began.
- A guess's film starts over whenever the true one does, so a very slow guess's prop may never land.
- Trick reels can't be pedaled, and their stated size is the one in the story. No fall can give away
  a model that's N times smaller and slowed √N times. So two models are slowed by the wrong amount,
  and the third has fat drops of water. Splashes are only a sketch, and there's no air resistance.

### Shows and stars

- A reload starts the show over. A screen takes no answer for its first half second, and no key
  pedals or answers while the logbook is open.
- Stars go by notches, and not by the percentages that the page shows. A guess within 2 notches earns
  three (6% either way), within 5 two (13% too slow to 16% too fast), and within 8 one (21% too slow
  to 26% too fast). A right call earns two.
- A film at twice its speed shows four times the gravity. The credits give the geometric mean over
  the six speed reels, and say so if the guesses were too scattered to mean much. The reels' starts
  needn't cancel out, so they may tilt that figure a little.
- A player who counts knows the last speed reel's direction and the last trick reel's answer, and
  sometimes earlier ones. That helps most in a drill of four.
- "Challenge a friend" copies your result with a link. If the browser refuses, a message gives the
  link until it's dismissed. Either message may cover a button.

### Drills

- A drill can start at the title, the credits or a drill's end, and its reels are logged. "Drill
  again" repeats the last one's kind and length, whatever the box holds. A reload goes to the title
  of the show that the address names.
- Once each setting has had a place in a drill, the places that are left are drawn evenly.
- The "Reels" box reads a whole number, so `8`, `08` and `+8` are all 8, and it ignores spaces around
  it. It says what to type as soon as it holds no length that can be played, unless it's disabled. A
  drill button that starts nothing puts the focus back in the box.

### The logbook and the best

- A reel that you've answered before still earns stars, but isn't logged. If two tabs answer a reel
  before either hears of the other, the device's clock says which was first.
- The typical miss is averaged in notches and given as if it were too fast, so one guess that's "23%
  too slow" is a miss of 30%. The chart reaches 12 notches each way, and grows by twelves to take in
  its worst miss.
- Clearing the logbook doesn't stop the show that's on, or undo its "Seen before".
- If any of the logbook can't be read, the page says so and plays on. A damaged answer or best is
  left out, and kept until you clear the logbook, while the rest and any new ones still count. A best
  is damaged unless it's a whole number from 0 to 30. A reel whose answer can't be read counts as
  fresh, so a replay may be logged and may set the best. While none of the logbook can be read,
  clearing may not last.
- If an answer or a best can't be saved, the page says so, keeps it in that tab, and tries again with
  the next answer. So where the browser refuses the logbook, a best lasts only for that visit.
- Earlier versions kept the best as `most-stars` in localStorage. It's copied from there, and left
  until you clear the logbook. A tab that still runs such a version can't see or clear a newer best.

## Work on it

    stet test           # runs the tests, of which the page's need Chromium
    stet test --scripts # also drives the built site, with Python 3.10 or later
    stet prove          # proves the claims
    stet release        # writes the site to site/dist

The scripts are in test/, and site/style.css ends with the page's three layouts. The rest is in
site/src.

| Where | What |
|-|-|
| rules/ | the playbill, the order of a show or a drill, stars, gravity, and the logbook and its figures |
| film/ | falls, swings and splashes, waiting props, what makes a scene fair, and the projector |
| sets/ | the eight settings, each of which stages a scene from a seed |
| art/ | drawings, as plain lists of shapes, and in eye.tests, how the tests see one |
| cinema.stet | the whole game as one value |
| ui/, app.stet | the page's state, its views, the canvas and the sound |
| ui/archive/ | what's saved: the answers, the best, and an earlier version's best |
| *.tests | the page's tests, whose steps are in visitor.tests, logbook_steps.tests and screening.tests |

Of Stet's own parts, the page uses the look, icons, dialog, toasts, shortcuts and data_table. The
pace has one thumb, so it's the browser's own slider, and the "Reels" box is a plain field. Stet has
no part for charts.
