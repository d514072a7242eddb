# Pedal the Projector

Set a silent film to its natural speed using only how things fall, swing and splash, and learn when
miniatures fool you. It's a web page written in Stet, whose pages are experimental.

A show has twelve short reels, which are generated afresh each time.

1. **Six speed reels.** Pedal until the scene looks natural, with the slider, the arrow keys, or by
   tapping a rhythm on Z and X. The true speed then plays alongside.
2. **Six trick reels.** Say whether each is full size or a slowed-down model. The camera then pulls
   back to show the set, at the speed that things really happened there.
3. **The credits** state the gravity that you seem to believe in.

An address such as `/?show=7` opens the same reels for everyone. Only your best score is saved, so a
reload starts the show over.

    stet run --watch    # serves it at http://127.0.0.1:8080, and needs Node 22.15 or later
    stet test           # the page's tests need Chromium
    stet prove
    stet release        # writes the site to site/dist

## The rules, and how each is checked

**Each scene is computed once, and pedaling changes only its playback rate.**
- Proved: pedaling leaves the film, the place in it and the answers as they were. Neither pedaling
  nor the passing of time shoots a film. The second screen has the very same film as the first.
- Tested: the film advances at the rate that's pedaled, and the two canvases show a crate where it
  should be at the guessed speed and at the true one.

**Every scored scene has an object of stated size, and a visible free fall or swing.**
- Proved, of the plan for every scene: it has a door or a person of stated height, at least a tenth
  as tall as the picture, and in it from foot to top. It also has either a fall through at least a
  quarter of the picture, which starts and lands in view, or a swing across at least a tenth of it.
- Tested: the frames follow that plan at 9.81 m/s², and the object is drawn and labeled at its
  stated height.

**Reels start too fast and too slow in equal numbers.**
- Proved, of every playbill: three speed reels start too fast and three too slow, by amounts that
  cancel out. One trick reel runs too fast and one too slow, and just three are full size.
- Tested: the projector opens each reel at the speed that the playbill gives.

**The score is fair.**
- Proved: each reel is answered once and in order, and its second screen starts only after that. A
  closer guess never earns fewer stars, and not pedaling earns none.
- Tested: the gravity in the credits, every other figure that the page reports, and the controls.

Nobody has listened to the pianist. The tests check only some of its notes, and that it runs.

## Where the brief was silent

- Every reel opens at 60 rpm and has its own true pace, so the controls give no hint. Nobody in a
  film walks, for the same reason.
- A guess within about 6% earns three stars, within about 15% two, and within about 25% one. A
  right call earns two.
- A film at twice its speed shows four times the gravity. The credits give the geometric mean over
  the six speed reels, and say so if the guesses were too scattered to mean much.
- Trick reels can't be pedaled, since the question is whether the studio's own speed is honest.
  Their stated size is the one in the story.
- A model that's N times smaller and slowed √N times can't be caught by any fall. So two of the
  models are slowed by the wrong amount, and the third is given away by its drops of water, which
  don't shrink. Those splashes are a sketch and not fluid dynamics, and nothing meets air resistance.

## The code

It's all in site/src.

| Where | What |
|-|-|
| rules/ | the playbill, the order of a show, stars and gravity |
| film/ | falls, swings and splashes, what makes a scene fair, and the projector |
| sets/ | the eight settings, each of which stages a scene from a seed |
| art/ | drawings, as plain lists of shapes |
| cinema.stet | the whole game as one value |
| ui/, app.stet | the page's state, its views, the canvas and the sound |

Of Stet's own parts, the page uses the look, icons, dialog, toasts, shortcuts and data_table. The
pace has one thumb, so it's the browser's own slider.
