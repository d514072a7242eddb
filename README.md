# Pedal the Projector

Set a silent film to its natural speed using only how things fall, swing and splash, and learn when
miniatures fool you. It's a web page written in Stet, whose pages are experimental.

A show has twelve short reels, which are generated afresh each time.

1. **Six speed reels.** Pedal until the scene looks natural, with the slider, the arrow keys, or by
   tapping a rhythm on Z and X. The true speed then plays alongside.
2. **Six trick reels.** Say whether each is full size or a slowed-down model. The camera then pulls
   back to show the set, at the speed that things really happened there.
3. **The credits** state the gravity that you seem to believe in.

An address such as `/?show=7` opens the same reels for everyone. A reload starts the show over.

**The logbook** keeps your first answer to each reel in this browser, along with your best score. It
gives your gravity and typical miss for falls and for swings, charts your latest 60 speed reels, and
counts your right calls. A reel that you've answered before still earns stars, but isn't logged, and
its show can't set the best score. If the logbook can't be read or saved, the page says so and plays
on. What can't be read is kept until you clear the logbook. That goes for a damaged best too, and
new bests still count.

**A drill** is fresh reels of one kind: falls, swings or models. The logbook offers one at the
title, the credits and a drill's end. Its reels are logged, but it never sets the best score. A
drill of models has six reels. One of falls or swings has as many as the logbook's "Reels" box asks
for, which may be 4, 6, 8, 10 or 12, and uses each of its settings at least once. "Drill again"
repeats the last drill's kind and length, whatever the box holds.

    stet run --watch    # serves it at http://127.0.0.1:8080, and needs Node 22.15 or later
    stet test           # the page's tests need Chromium
    stet test --scripts # also drives the built site, with Python 3.10 or later
    stet prove
    stet release        # writes the site to site/dist

## The rules, and how each is checked

The *pace* is how fast you pedal. It moves in *notches* of about 3%, and a reel looks natural at its
*true pace*. A *prop* is a thing that falls or swings, and its *cue* is the moment when it's let go.
The *iris* is the black circle that opens and closes each time the film goes round.

Most of the proofs are about the game's rules. That the page follows those rules, by passing on what
you do, showing the result and saving it, is only tested, unless a line below says otherwise.

**Each scene is computed once, and pedaling changes only its playback rate.**
- Proved: pedaling leaves the film, the place in it and the answers as they were. Neither pedaling
  nor the passing of time computes a film. Opening a show computes at most one, and so does each
  move to a new screen. A reel keeps its own film while it's on. After the answer, the second screen
  has the same film, set to the true pace, or for a model, to its speed in the studio.
- Checked by the compiler, for the whole page: falls, swings and splashes are worked out only as a
  film is computed, which happens only on opening a show or moving it on.
- Tested: the film advances at the rate that's pedaled, through whole shows that are compared with a
  plain version of the game. The two canvases show a crate where it should be at the guessed speed
  and at the true one, and the two films start together each time round.

**Every scored scene has an object of stated size, and a visible free fall or swing.**
- Proved, of the plan for every scene: it has a door or a person of stated height, at least a tenth
  as tall as the picture, and in it from foot to top. It also has either a fall through at least a
  quarter of the picture, which starts and lands in view, or a swing across at least a tenth of it.
- Proved, of the film: that prop has a position in every frame. If it falls, it's due to start and
  land while the iris is fully open, and it's cut off only below the water or the picture's edge.
- The proofs stop there. They don't say that the position is right, or what's drawn at it or over it.
- Tested, on the picture that's judged, for every reel of generated shows: each prop is where
  9.81 m/s² puts it, and stands out from what's behind, at three or four moments of its fall or
  swing. The door or person is drawn at its stated height, under a tag that says so. A well slowed
  model's drops are fat, and real spray is fine.
- Tested, in Chromium, for the twelve reels of one show: the canvas matches that picture at sample
  points, and the caption has the stated height. In two of them, the tag reads the right way round.
- Tested, on screenshots of the built site in 26 window sizes, and in three with forced colors, for
  a speed reel, both films after its answer and a trick reel: the audience's heads reach no higher
  than the picture's lowest eighth, and the shade and whatever else lies over the picture dim no
  part of it by more than half.

**Reels start too fast and too slow in equal numbers.**
- Proved, of every show's plan: three speed reels start too fast and three too slow, by 9 to 24
  notches, and each can be overshot by enough to lose a star. One trick reel runs too fast and one
  too slow, and just three are full size. Each reel opens at 60 rpm, and its film is ordered at the
  planned speed.
- Proved, of every drill of falls or swings: half its reels start too fast and half too slow, by the
  same 9 to 24 notches.
- Tested: that things move at that speed in the film, and that the true pace makes it life's.
- Tested, over hundreds of shows: the distances come up evenly, and none tells another. Knowing just
  the direction, and going a fixed distance, averages under 12.5 of 18 stars.

**Nothing around the film gives an answer away before it's in.**
- Proved: until then no second film runs, the studio isn't drawn, and the picture depends only on
  the film, the place in it and how long the reel has been on. The dust on the film ignores the pace.
  At the same pace, any two reels get through their films together, so timing the loop or the iris
  tells nothing. The answer changes neither the scenery nor the cues, and a well slowed model's film
  differs from the real thing's only in its water.
- Tested, for generated reels and paces: props are let go at the same moments whatever the answer.
- Proved, of the film: in each frame until half a second before its cue, counted at 60 rpm, a prop
  is in the same place and turned the same way at any speed and scale. The last half second belongs
  to the fall, so the moment in it at which a prop sets off does go with the film's speed.
- Tested, for generated reels: the same holds between frames, and the whole first picture is the
  same. A waiting prop keeps to its ledge or its rope, and never jumps, rolls backward or touches
  another. It then only gathers speed up to the brink, just as in any other reel at its true pace.
- Checked by the compiler: the rider and the pianist read nothing of the game but the pace.
- Tested, for one show: the words and controls are the same for each of an act's reels, even at the
  true pace, but for its title, its stated size and the progress so far. The rider's legs turn at
  the pace. Over 400 shows, neither a reel's place nor its setting tells its answer.

**The score is fair.**
- Proved: each reel is answered once and in order, with the pace or the verdict that the game was
  given, and moving on changes no answer. An answered reel can always be left after half a second.
  A speed reel earns three stars at its true pace, and none if you don't pedal.
- Proved: a guess that's fewer notches from the true pace never earns fewer stars. That isn't so of
  the percentages on the page, where "26% too fast" is a notch closer than "23% too slow".
- Tested: that an answer is taken once its reel has run for half a second, the number of stars, the
  gravity in the credits, the other figures that the page reports, and the controls.

**Until it's cleared, the logbook holds the first answer to each reel exactly once,** whatever is
reloaded, replayed or done in another tab.
- Proved: of the saved answers that can be read, the logbook has the earliest dated for each reel,
  just once, oldest first, and nothing else. Dating an answer is only tested.
- Proved: an answer is labeled with the reel that it was given to. It counts as new just when the tab
  knows of no other for that reel, and is otherwise marked "Seen before". Checking it again adds
  that mark if an earlier answer has turned up, and never removes one.
- Proved: a show qualifies for the best score just when it has reached its credits with no such
  mark, and a drill never does. Keeping the highest such score is only tested.
- Proved, for the whole page: the logbook is cleared only after you say yes.
- Saving and reading are only tested: through reloads, replays, two tabs, clearing, full storage
  and a damaged record, and on the built site with three tabs that answer at the same instant, and
  with storage refused. Each answer has a record of its own, so no tab overwrites another's.
- Tested: the rows, the tallies and where the chart's marks are, and that a logbook of 12,000
  answers opens within a second.

**Until it's cleared, a best that you've had for 3 seconds outlasts any crash or other tab,** unless
the page warns you. Clearing lasts in the same way, and a best from an earlier version is kept.
- Tested, on the built site: with the browser killed 3 seconds after a new best or a clearing, and
  with two tabs that finish at the same instant. Each new best has a record of its own.
- Tested, over drawn runs of shows, clearings, saves by an earlier version and crashes that undo
  writes to localStorage: the best is the highest score since the last clearing.
- Tested: each kind of thing that's saved, damaged in seven ways, brings the warning and is kept
  until the logbook is cleared.

**The logbook tells nothing about a reel that hasn't been answered.**
- Checked by the compiler: it can read nothing of the game for itself but the pace, and only the step
  that logs an answer adds to it. What the page hands it, which is whether a drill may start, isn't
  covered by that check.
- Tested: it's the same over two shows' waiting reels and at the true pace, and while it's open no
  key pedals or answers.

**Every rule about a show's reels holds for a drill's too.**
- Proved: all that's proved above of a reel holds in a drill, and a drill of models has the same mix
  as a show's trick reels. A drill has no intermission or credits, and ends only once every reel is
  answered. One of falls or swings has each of its settings, and no other.
- Tested: at every length, its stars and that no place or setting tells an answer. For generated
  drills, that each prop is seen where gravity puts it, and that they agree with the plain version
  of the game.

**A drill of falls or swings that starts has just as many reels as were asked for.** However long it
is, each answer is logged once, and it never sets the best score.
- Proved: what's typed gives a drill of falls or swings just when it reads as 4, 6, 8, 10 or 12, and
  that drill has that many reels. A drill of models has six, whatever is typed. The proofs about the
  logbook and the best score cover every length.
- The box, its line, the buttons and "Drill again" are only tested, as is saving the answers, with
  drills of each length. So is that the first thousand show numbers give the reels they always have.

**In any colors, only the stars that you earned are solid, and the chart can be read.**
- Tested, on screenshots of the built site, dark and light, with and without Chromium's emulation of
  forced colors: which stars are solid in nine reports, and the chart's line, marks and legend. On
  seven screens, whatever stands out in the page's own colors does so in the others.

**The page fits any window from 320×200 up.** It may scroll down, but never sideways. A film that's
alone or with a card is at least 200 pixels wide, each of a pair is at least 150, and none is taller
than the window. No text on a card is under 9 pixels. From 320 pixels tall, the whole film and the
slider can be in view together.
- Tested, on the built site, for one show: all of that at each kind of stage, in hundreds of
  windows, which include both sides of every size at which the layout changes. No text spills from a
  card, and no control, caption or picture is off to one side or on top of another. That also holds
  under both warnings, with room left for a scroll bar.
- Tested, in 23 windows: nothing is off to one side or on top of another in the logbook, its "Reels"
  box and that box's line, or the longest drill's header. At 390×760 the credits need no scrolling.

**From 320×550 up, each screen opens on what matters,** however the page was scrolled. That's a
waiting reel's film and caption, an answer's two films and its heading and stars, and the credits'
gravity and the line before it. The button that Enter presses may be out of sight below.
- Tested, in Chromium: for one show on three short phones, and on the built site for shows and
  drills in drawn windows, with and without warnings.

The proofs about the game assume that making a film finishes, and those about the page rely on
Stet's model of pages. That a reel's speed is between a third of life's and three times it,
which the proof about the iris needs, is checked whenever a film is made, and tested for every pace.

Nobody has listened to the pianist. The tests check only some of its notes, and that it runs.

## Rules and limits that the owner has settled

- A drill of 5, 7, 9 or 11 reels is refused, since an odd number can't start too fast and too slow
  equally often. The "Reels" box says what to type instead.
- Stars are measured in notches, and not in the percentages that the page shows.
- While the logbook can't be read at all, a replay may set the best, and clearing may not last.
  Where the browser refuses the logbook, a best lasts only for that visit.
- A very slow guess's film may start over before its prop lands, since it starts with the true one.
- The message from "Challenge a friend" may cover a button until it goes or is dismissed.

## Where the brief was silent

- Every reel opens at 60 rpm and has its own true pace, so the controls give no hint. Nobody in a
  film walks, for the same reason.
- Every film lasts 9 seconds at 60 rpm, and a setting's props are always let go on the same cues. A
  reel is too fast or too slow because of how it was shot, as with a camera that's cranked by hand.
- Props wait in line on their ledge, and move up a place when one goes. Each sets off from rest, in
  the last half second before its cue.
- Each speed reel starts 9 to 24 notches from its true pace, and 24 notches double the speed. Each
  distance is drawn evenly and on its own, so two reels may share one. The starts needn't cancel
  out, and may tilt the gravity in the credits a little. The slowest films hold only 4.5 seconds of
  life, so the clock tower's may end just before its swing gets back to where it began.
- Three speed reels start too fast, and three trick reels are models. So a player who counts knows
  the last speed reel's direction and the last trick reel's answer, and sometimes earlier ones. The
  same goes for a drill.
- The audience's heads may cover only the ground, which is the picture's lowest eighth. The shaded
  corners may darken no part of the picture by more than half.
- A guess within 2 notches earns three stars, which is 6% either way. Within 5 it earns two (13% too
  slow to 16% too fast), and within 8 one (21% too slow to 26% too fast). A right call earns two.
- A film at twice its speed shows four times the gravity. The credits give the geometric mean over
  the six speed reels, and say so if the guesses were too scattered to mean much.
- Trick reels can't be pedaled, since the question is whether the studio's own speed is honest.
  Their stated size is the one in the story.
- A model that's N times smaller and slowed √N times can't be caught by any fall. So two of the
  models are slowed by the wrong amount, and the third is given away by its drops of water, which
  don't shrink. Those splashes are a sketch and not fluid dynamics, and nothing meets air resistance.
- If two tabs answer a reel before either hears of the other, the device's clock says which was
  first. The other's report then gains its "Seen before".
- An answer that can't be read is left out of the figures, while the rest still count and new ones
  are logged. Its reel counts as fresh, so a replay of that may be logged, and may set the best.
- A saved best is damaged if it isn't a whole number from 0 to 30.
- An answer or a best that couldn't be saved stays in its tab's logbook, and is tried again with the
  next answer.
- Earlier versions kept the best as `most-stars` in localStorage. It's copied from there, and left
  until you clear the logbook. A tab that still runs such a version can't see or clear a newer best.
- Clearing the logbook doesn't stop the show that's on, and one that has had a "Seen before" still
  can't set the best.
- In a drill of falls or swings, the places that are left once each setting has had one are drawn
  evenly. A drill leaves the address alone, so a reload goes to the title of the show that it names.
- The "Reels" box reads a whole number, so `8`, `08` and `+8` are all 8, and it ignores spaces around
  it. Its line about what to type shows as soon as it holds no length that can be played, unless
  it's disabled. A drill button that starts nothing puts the focus back in the box.
- The chart reaches 12 notches each way, and grows by twelves to take in its worst miss.

## The code

It's all in site/src, but for the scripts that drive the built site. In test/, overlays.py and
colors.py look at screenshots, windows.py measures the layout, and logbook.py and best.py use the
browser's real storage.

| Where | What |
|-|-|
| rules/ | the playbill, the order of a show or a drill, stars, gravity, and the logbook and its figures |
| film/ | falls, swings and splashes, waiting props, what makes a scene fair, and the projector |
| sets/ | the eight settings, each of which stages a scene from a seed |
| art/ | drawings, as plain lists of shapes |
| cinema.stet | the whole game as one value |
| ui/, app.stet | the page's state, what it saves, its views, the canvas and the sound |
| art/eye.tests | how the tests see a drawing, with its crops and whatever covers it |

Of Stet's own parts, the page uses the look, icons, dialog, toasts, shortcuts and data_table. The
pace has one thumb, so it's the browser's own slider, and the "Reels" box is a plain field. Stet has
no part for charts.
