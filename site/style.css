@import "stet/look";

@palette { color: #e2b45c; gray: warm }

:root {
  --font-sans: Georgia, "Times New Roman", serif;
  --font-heading: var(--font-sans);
  --font-size: 17px;
  --radius: 6px;
  --dark: #120c0a;
  --cream: #f3e7cd;
  --faded: #bfae90;
  --gold: #e2b45c;
}

body, .house { background: var(--dark); color: var(--cream) }
:where(.house) :where(h1, h2, p) { margin: 0 }

/* The house fills the window, and the stage takes whatever the header and the desk leave. */
.house { display: grid; grid-template: auto 1fr / minmax(0, 1fr); min-height: 100dvh }
.house > main { display: grid }

.house > header {
  display: flex;
  flex-wrap: wrap;
  align-items: center;
  justify-content: space-between;
  gap: 0.25rem 1rem;
  padding: 0.4rem 1.25rem;
}

h1 { color: var(--gold); font-size: 1rem; letter-spacing: 0.12em; text-transform: uppercase }

.tools { display: flex; gap: 0.25rem }

.trouble { order: 2; width: 100%; color: #f0a58a; font-size: 0.9rem; text-align: center }

.progress { display: flex; align-items: center; gap: 0.75rem; min-width: 0 }
.progress p {
  min-width: 6rem;
  color: var(--faded);
  font-size: 0.9rem;
  text-align: end;
  white-space: nowrap;
}

.progress .total { min-width: 2.5rem; color: var(--gold); text-align: start }

.progress ol {
  display: flex;
  gap: 3px;
  margin: 0;
  padding: 2px 0;
  border-block: 3px dotted #5a4830;
  list-style: none;
}

.progress li {
  width: 1.5rem;
  height: 1.15rem;
  margin: 0;
  background: #2c2119;
  color: var(--gold);
  font-size: 0.8rem;
  line-height: 1.15rem;
  text-align: center;
}

.progress .two-parts li:nth-child(7) { margin-inline-start: 0.5rem }
.progress li.current { background: var(--gold); color: var(--dark) }

/* The stage. What's on it is sized and arranged by the three layouts, at the end of this file. */

.stage {
  --folds: repeating-linear-gradient(90deg, #2a0709 0, #611318 22px, #7d1d20 30px, #2a0709 54px);
  display: flex;
  align-items: center;
  justify-content: center;
  position: relative;
  background: radial-gradient(ellipse 62% 95% at 50% 50%, #120c0af0 45%, #120c0a40), var(--folds);
  box-shadow: inset 0 1.5rem 1.5rem -1rem var(--dark);
}

/* The audience's heads hide only the bare ground at the foot of the picture. */
.stage::after {
  content: "";
  position: absolute;
  inset: auto 0 -1px;
  background: url(./audience.svg) center bottom / auto 100% repeat-x;
  filter: drop-shadow(0 -1px 1px #f3e7cd40);
  pointer-events: none;
}

.stage > * { margin: 0 }
.stage > figure { display: flex; flex-direction: column-reverse }

.screen, .intertitle {
  position: relative;
  border-radius: 12px;
  background: #080605;
  box-shadow: 0 0 0 4px #050303, 0 0 3.5rem #f3e7cd26;
}

.screen { aspect-ratio: 4 / 3 }
.screen canvas { position: absolute; width: 100%; height: 100%; border-radius: inherit }

.screen::after {
  content: "";
  position: absolute;
  inset: 0;
  border-radius: inherit;
  background: radial-gradient(ellipse at center, transparent 60%, #0006);
}

figcaption {
  display: flex;
  flex-wrap: wrap;
  place-content: flex-end center;
  gap: 0 0.75rem;
  margin: 0;
  padding-bottom: 0.6em;
  color: var(--faded);
  font-size: 1rem;
  line-height: 1.15;
  text-align: center;
}

figcaption strong { color: var(--cream) }

.stage > .intertitle {
  container-type: inline-size;
  display: grid;
  place-content: center;
  text-align: center;
}

.intertitle::before {
  content: "";
  position: absolute;
  inset: 3.5cqw;
  border: 4px double var(--faded);
  border-radius: 3cqw;
  pointer-events: none;
}

.intertitle > * { margin: 1.7cqw 10cqw }
.intertitle h2 { font-size: 11cqw; font-style: italic; line-height: 1.05 }
.intertitle p { line-height: 1.35 }

/* The type is sized by the card, but only down to what can be read. */
.intertitle :is(p, dl) { font-size: max(var(--type, 3.6cqw), 10px) }

.intertitle .billing {
  --type: 2.5cqw;
  color: var(--gold);
  letter-spacing: 0.12em;
  text-transform: uppercase;
}

.credits > * { margin-block: 1cqw }
.credits h2 { color: var(--gold); font-variant-numeric: lining-nums }

.credits dl {
  --type: 3.3cqw;
  display: grid;
  grid-template-columns: auto auto;
  justify-content: center;
  gap: 0.6cqw 3cqw;
  margin-top: 3cqw;
}

.credits :is(dt, dd) { margin: 0; font-size: inherit; font-weight: normal }
.credits dt { color: var(--faded); text-align: end }
.credits dd { text-align: start }

/* The credits roll up into place, a line at a time. */
@media (prefers-reduced-motion: no-preference) {
  .credits > * { animation: roll 0.9s ease-out backwards }
  .credits > :nth-child(2) { animation-delay: 0.3s }
  .credits > :nth-child(3) { animation-delay: 0.9s }
  .credits > :nth-child(n + 4) { animation-delay: 1.4s }
}

@keyframes roll { from { opacity: 0; translate: 0 5cqw } }

/* The desk */

.desk {
  display: grid;
  align-items: center;
  gap: 0.75rem 1rem;
  width: min(100%, 76rem);
  min-height: 9rem;
  margin-inline: auto;
}

button { touch-action: manipulation }
button.big { min-height: 3.25rem; font-size: 1.1rem; font-weight: bold }
button.primary { background: var(--gold); color: var(--dark) }
button.primary:enabled:hover { background: #f2cd83 }

.rider { width: 100%; aspect-ratio: 8 / 5 }

.pedals { display: grid; grid-template-columns: minmax(0, 1fr); gap: 0.5rem; text-align: center }
.throttle { display: flex; align-items: center; gap: 0.75rem }
.throttle input { flex: 1; min-width: 0; accent-color: var(--gold) }
.rhythm { display: flex; align-items: center; justify-content: center; gap: 0.75rem }
.cadence { min-width: 4.5rem; color: var(--gold); font-variant-numeric: tabular-nums lining-nums; font-weight: bold }

.verdicts { display: grid; gap: 0.6rem }

.report { display: grid; gap: 0.35rem; outline: none }
.report h2 { font-size: 1.5rem; font-style: italic }

/* This leaves room for a warning that comes just after the screen has opened. */
#headline, #gravity { scroll-margin-bottom: 2rem }
.report p + p, .best { color: var(--faded) }
.report p.seen { color: var(--gold); font-style: italic }

.stars { margin-inline-start: 0.6rem; color: var(--faded); font-style: normal; white-space: nowrap }
.stars .earned { color: var(--gold) }

/* Dialogs */

dialog > header { display: flex; align-items: center; justify-content: space-between; gap: 1rem }
dialog.reel-by-reel { width: min(56rem, 100% - 1.5rem); max-width: none }
dialog.help { width: min(38rem, 100% - 1.5rem); max-width: none }
dialog.help p { margin-block: 0.75rem }
dialog.help strong { color: var(--gold) }

/* The logbook is framed like a title card. */

dialog.logbook {
  width: min(46rem, 100% - 1rem);
  max-width: none;
  padding: 1.1rem clamp(0.7rem, 3.5vw, 1.75rem);
  border: 4px double var(--faded);
  border-radius: 12px;
  background: var(--dark);
  color: var(--cream);
  font-variant-numeric: lining-nums;
}

dialog.logbook > * { margin: 0 }
dialog.logbook h2 { font-size: 1.7rem; font-style: italic }

dialog.logbook h3 {
  margin-block: 0.8rem 0.3rem;
  color: var(--gold);
  font-size: 0.8rem;
  letter-spacing: 0.12em;
  text-transform: uppercase;
}

.logbook :is(th, td) {
  min-width: 0;
  height: auto;
  padding: 0.3rem 0.6rem 0.3rem 0;
  background: none;
  font-size: 0.95rem;
  white-space: normal;
}

.logbook :is(th, td):last-child { padding-inline-end: 0 }
.logbook :has(> table) { margin: 0; padding: 0 }
.logbook th { color: var(--faded); font-size: 0.85rem }
.logbook td small { display: inline-block; margin-inline-start: 0.6rem; color: var(--faded) }

.chart { color: var(--faded); font-size: 0.8rem }

.chart ol {
  display: flex;
  height: clamp(6rem, 17svh, 10rem);
  margin: 0.45rem 0;
  padding: 0 0.3rem;
  outline: 0.4rem solid #080605;
  background: linear-gradient(var(--faded) 0 0) center / 100% 1px no-repeat #080605;
  list-style: none;
}

.chart li { position: relative; flex: 1; margin: 0 }
.chart li > * { position: absolute; left: 50% }
.chart .stem { width: 1px; background: #5a4830; translate: -50% }

/* Marks shrink as they crowd together, so that none touches the next. */
.chart .mark { width: min(0.7rem, 90%); translate: -50% -50% }
.chart :is(.fall, .swing) { aspect-ratio: 1 }
.chart .fall { border-radius: 50%; background: var(--cream) }
.chart .swing { background: var(--gold); clip-path: polygon(50% 0, 100% 100%, 0 100%) }
.chart .true-speed { height: 1px; background: var(--faded) }

.legend { display: flex; flex-wrap: wrap; justify-content: center; gap: 0 1rem }
.legend span { display: flex; align-items: center; gap: 0.3rem }
.legend i { width: 0.7rem }

.tallies { display: grid; grid-template-columns: repeat(4, 1fr); gap: 0.5rem; text-align: center }
.tallies > div { padding: 0.3rem; border-radius: var(--radius); background: #2c2119 }
.tallies dt { margin: 0; color: var(--faded); font-size: 0.85rem; font-weight: normal }
.tallies dd { margin: 0; font-size: 1.15rem }

/* The box shares a panel with the two buttons that it's for. */
.drills { display: grid; grid-template-columns: 2fr 1fr; gap: 0.5rem }

.drills > div {
  display: grid;
  grid-template: 1fr auto / 1fr 1fr;
  align-items: center;
  gap: 0.4rem 0.5rem;
  padding: 0.4rem 0.5rem 0.5rem;
  border-radius: var(--radius);
  background: #2c2119;
}

.drills > .models { grid-template-columns: 1fr; text-align: center }
.drills .length { grid-column: 1 / -1 }
.drills :is(.length, label) { display: flex; align-items: center; gap: 0.5rem }
.drills label { flex: none }
.drills input { width: 2.75rem; padding-inline: 0.25rem; background: var(--dark); text-align: center }
.drills p { color: var(--faded); font-size: 0.85rem; line-height: 1.15; text-wrap: balance }
.drills .retype { color: #f0a58a }
.drills button { padding-inline: 0.3rem }
dialog.logbook .aside { margin-top: 0.3rem; color: var(--faded); font-size: 0.85rem; text-align: center }
dialog.logbook .clear { display: flex; margin: 0.75rem auto 0; color: var(--faded) }

/* Forced colors drop backgrounds, so whatever is drawn with one takes the player's colors here. */
@media (forced-colors: active) {
  .progress li, .chart :is(ol, i) { forced-color-adjust: none }
  .progress li { background: Canvas; color: CanvasText }
  .progress li.current { background: CanvasText; color: Canvas }

  .chart ol {
    outline-color: Canvas;
    background: linear-gradient(CanvasText 0 0) center / 100% 1px no-repeat Canvas;
    box-shadow: 0 0 0 calc(0.4rem + 1px) CanvasText;
  }

  .chart :is(.fall, .swing, .true-speed) { background: CanvasText }
  .chart .stem { background: GrayText }
}

/* The header, the type and the logbook in smaller windows */

@media (max-width: 68rem) {
  .progress { order: 1; justify-content: center; width: 100% }
}

/* On a phone, either way up, the header's buttons lose their words and the strip of film shrinks. */
@media (max-width: 34rem), (max-height: 30rem) {
  .house > header { column-gap: 0.5rem; padding-inline: 0.75rem }
  h1 { font-size: clamp(0.75rem, 3.6vw, 1rem); letter-spacing: 0.06em }
  .tools { gap: 0 }
  .tools span { position: absolute; width: 1px; overflow: hidden; clip-path: inset(50%) }
  .progress { gap: 0.5rem }
  .progress :is(p, .total) { flex: none; min-width: 0 }
  .progress ol { flex: 0 1 19rem; min-width: 0; gap: 2px }
  .progress li { flex: 1; width: auto; min-width: 0 }
}

@media (max-width: 34rem) {
  :root { --font-size: 15px }
  h1 { flex: 1 }
  .seen { line-height: 1.1 }
  figcaption { font-size: 0.85rem }
  .intertitle h2 { font-size: 8.5cqw }
  .intertitle p { --type: 4cqw }
  .intertitle .billing { --type: 3cqw; letter-spacing: 0.04em }
  .credits dl { --type: 3.8cqw }
  .logbook td small { display: block; margin: 0; font-size: 0.8rem; white-space: nowrap }
  .logbook td { line-height: 1.2; vertical-align: baseline }
  .tallies { grid-template-columns: 1fr 1fr }
  .drills { grid-template-columns: 1fr auto }
  dialog.logbook h3 { margin-top: 0.55rem }
}

/* On the narrowest, the line by the Reels box needs the whole width. */
@media (max-width: 24rem) {
  .drills { grid-template-columns: 1fr }
  .drills > .models { grid-template: auto / 1fr 1fr; padding-top: 0.5rem }
}

/* The three layouts

   Each window gets just one of them: roomy, stacked or short. A stage has a film alone, a pair of
   films, a film with a card, or a card alone, and each layout says how wide those are.

   A `--room-for` is what a film or a card leaves for other things. The height that's left, times
   4 / 3, is the width of a film that fills it. */

:root {
  /* A film that's alone or with a card, and each of a pair. */
  --least-film-width: 200px;
  --least-paired-width: 150px;

  /* Its caption, the audience and the slider are to be in view along with a film. */
  --room-for-slider: 7.5rem;
  --widest-over-slider: max(var(--least-film-width), (100svh - var(--room-for-slider)) * 4 / 3);
}

/* Roomy: the films are side by side, as large as the stage allows, and the desk is under them. The
   stage's least size keeps them above their least widths. */
@media (width > 60rem) and (height > 30rem),
  (width > 42rem) and (height > 30rem) and (orientation: landscape) {
  .house > main { grid-template: minmax(19rem, 1fr) auto / minmax(0, 1fr) }

  .stage {
    --room-for-caption: 3.75rem;
    --widest-on-stage: calc((100cqh - var(--room-for-caption)) * 4 / 3);
    container-type: size;
    gap: 1.25rem;
  }

  .stage::after { height: clamp(2rem, 10cqh, 4.5rem) }

  .stage > figure:only-child { width: min(94cqw, var(--widest-on-stage)) }
  .stage > :not(:only-child) { width: min(47cqw, var(--widest-on-stage)) }
  .stage > .intertitle:only-child { width: min(80cqw, 100cqh - 1rem) }

  /* A long caption grows upward, so that films and cards stay level with each other. */
  figcaption { height: 2rem }
  .stage > .intertitle { aspect-ratio: 4 / 3; margin-top: 2rem }

  .desk { grid-template-columns: 8rem minmax(0, 1fr) 10rem; padding: 0.25rem 1.25rem 0.5rem }

  @media (width > 68rem) {
    .desk { grid-template-columns: 13rem minmax(0, 1fr) 13rem; column-gap: 2rem }
  }
}

/* Stacked: in an upright or narrow window, the films are one above the other, and so are the parts
   of the desk. */
@media (width <= 60rem) and (orientation: portrait), (width <= 42rem) and (height > 30rem) {
  .house > main { grid-template: 1fr auto / minmax(0, 1fr) }

  /* Two films share the height, so each gets 2 / 3 of it as its width. They leave room for the
     header and the whole desk until they're down to 17rem. From there, they leave room only for
     their captions and the heading of their report. */
  .stage {
    --room-for-desk: 24rem;
    --room-for-heading: 13rem;
    --widest-over-desk: max(17rem, (100svh - var(--room-for-desk)) * 2 / 3);
    --widest-over-heading: max(var(--least-film-width), (100svh - var(--room-for-heading)) * 2 / 3);
    flex-direction: column;
    gap: 0.5rem;
    padding-block: 0.5rem 1.5rem;
  }

  .stage::after { height: 2.25rem }

  .stage > figure:only-child { width: min(94vw, 80svh, var(--widest-over-slider)) }

  .stage > figure:not(:only-child) {
    width: min(94vw, var(--widest-over-desk), var(--widest-over-heading));
  }

  .intertitle { width: min(94vw, 30rem); padding-block: 1.4rem }

  .desk { grid-template-columns: minmax(0, 7rem) 1fr; padding: 0.5rem 0.75rem 0.75rem }
  .pedals, .report { order: -1; grid-column: 1 / -1; text-align: center }
  .report .row { justify-content: center }
  .verdicts { grid-template-columns: 1fr 1fr }

  /* With little height, the slider comes straight after the film. */
  @media (height <= 30rem) {
    .throttle { order: -1 }
  }

  /* On a tall phone, the credits fit without scrolling. So their film isn't sized as above, but
     takes whatever height is left, down to that of its least width and a pixel for rounding. */
  @media (width <= 42rem) and (height >= 44rem) {
    .intertitle.credits { width: min(94vw, 41svh) }

    .stage > .credits + figure {
      --room-for-caption: 1.75rem;
      container-type: size;
      flex: 1;
      align-items: center;
      justify-content: center;
      width: 94vw;
      min-height: calc(var(--least-film-width) * 3 / 4 + 1px + var(--room-for-caption));
    }

    .credits + figure .screen { width: min(100cqw, (100cqh - var(--room-for-caption)) * 4 / 3) }
    main:has(.credits) .desk { grid-template-columns: 5rem 1fr; row-gap: 0.5rem }
    main:has(.credits) .report :is(p, .best) { font-size: 0.9rem; line-height: 1.25 }
    main:has(.credits) .report .row { row-gap: 0.35rem }

    /* The room for warnings comes from the margins. */
    .house:has(.trouble) .credits { padding-block: 1.1rem }
    .house:has(.trouble) .credits dl { margin-top: 1cqw }
    .house:has(.trouble):has(.credits) .desk { padding-block: 0 0.35rem }
  }
}

/* Short: in a short, wide window, the films are side by side if they fit. The page may scroll, so
   that films and cards needn't shrink. */
@media (height <= 30rem) and (orientation: landscape) {
  :root { --font-size: 14px }

  /* A film leaves room for the header, its caption and the audience. A card has no caption. */
  .stage {
    --room-for-header-and-caption: 6.5rem;
    --room-for-header: 5rem;
    --widest-in-window:
      max(var(--least-film-width), (100svh - var(--room-for-header-and-caption)) * 4 / 3);
    container-type: inline-size;
    flex-wrap: wrap;
    align-content: center;
    gap: 0.5rem min(0.75rem, 2%);
    padding: 0.25rem 0.25rem 1.25rem;
  }

  .stage::after { height: 2rem }

  .stage:has(figure + figure) > figure {
    align-self: end;
    width: clamp(var(--least-paired-width), 47cqw, var(--widest-in-window));
  }

  .intertitle + figure { width: clamp(var(--least-film-width), 47cqw, var(--widest-in-window)) }

  .intertitle {
    flex: 1 0 11rem;
    max-width: clamp(15rem, 100svh - var(--room-for-header), 47cqw);
    min-height: clamp(12rem, 100svh - var(--room-for-header), 47cqw);
    padding-block: 1rem;
  }

  figcaption { font-size: 0.8rem }
  .intertitle p, .credits dl { --type: 4.8cqw }
  .intertitle .billing { --type: 3.6cqw }

  .rider { display: none }

  .desk {
    grid-template-columns: minmax(0, 1fr);
    align-content: center;
    padding: 0.25rem 0.75rem 0.5rem;
  }

  /* The desk is under the stage, and the slider comes straight after a film that's alone. */
  @media (width < 35rem) {
    .house > main { grid-template: 1fr auto / minmax(0, 1fr) }
    .stage > figure:only-child { width: min(94cqw, var(--widest-over-slider)) }
    .throttle { order: -1 }
  }

  /* The desk is beside the stage, and narrows to leave room for two things there and their gaps. */
  @media (width >= 35rem) {
    .house > main {
      --room-for-pair: calc(2 * var(--least-paired-width) + 16px);
      --room-for-card-and-film: 25rem;
      grid-template: 1fr / minmax(0, 1fr) var(--desk, 19rem);
    }

    main:has(figure + figure) { --desk: min(19rem, 100% - var(--room-for-pair)) }

    main:has(.intertitle + figure) {
      --desk: clamp(17rem, 100% - var(--room-for-card-and-film), 19rem);
    }

    .stage > figure:only-child { width: min(94cqw, var(--widest-in-window)) }
  }

  /* The progress goes beside the title if there's room, though its strip of film needs more. */
  @media (22rem <= width <= 39rem) {
    .progress { order: 0; width: auto }
    .progress ol { display: none }
  }

  @media (width > 39rem) {
    .progress { order: 0; flex: 1 }
  }
}
