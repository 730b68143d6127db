@import "stet/look";

@palette { color: #f58fb0; gray: cool }

:root {
  --radius: 0.8rem;
  --font-heading: "Iowan Old Style", "Palatino Linotype", Palatino, Georgia, "Liberation Serif", serif;
  --cream: #fff6dc;
  --mist: #bfe0d2;
  --pink: #f9a8c2;
  --gold: #ffd866;
  --deep: #09292f;
  --glass: rgb(6 32 38 / 0.78);
  --hairline: rgb(200 255 235 / 0.16);
}

body {
  margin: 0;
  background: var(--deep);
}

/* Which layout a window gets. The last of these rules that applies names it, and the end of this
   file has what each layout changes.

     panel              The panel is on the left, and the forest on the right.
     split              The panel is split between two thumbs, as on a phone that's held sideways.
     column upright     Everything is in one column.
     column scrolling   The same, in a window that's wider than it's tall, which has to scroll.

   The forest needs 220px of width. What's added to that below is the layout's other columns, its
   gaps, and the padding of a window that isn't tall. A media query can't read variables, so keep
   those in step with .game. */

body { container: panel / inline-size }

@media (height <= 480px), (width < calc(220px + 19.5rem + 0.5rem + 2 * 0.5rem)) {
  body { container-name: column scrolling }
}

@media (height <= 480px) and (width >= calc(220px + 11rem + 11.5rem + 2 * 0.2rem + 2 * 0.5rem)) {
  body { container-name: split }
}

@media (orientation: portrait) {
  body { container-name: column upright }
}

/* The frame, in the panel layout */

.game {
  display: grid;
  grid-template:
    "heading forest" minmax(0, 1fr)
    "tools forest" auto
    "controls forest" auto
    "controls message" 3.6rem
    / 19.5rem minmax(0, 1fr);
  box-sizing: border-box;
  height: 100dvh;
  padding: 1rem;
  column-gap: 0.5rem;
  color: var(--cream);
  isolation: isolate;
}

#backdrop {
  position: fixed;
  inset: 0;
  z-index: -1;
  width: 100%;
  height: 100%;
}

#forest {
  position: relative;
  grid-area: forest;
  touch-action: manipulation;
}

#forest canvas {
  position: absolute;
  width: 100%;
  height: 100%;
}

#forest.swimmable { cursor: pointer }

.heading,
.tools,
.controls {
  padding: 1.25rem;
  border: 1px solid var(--hairline);
  background: var(--glass);
}

/* The heading */

.heading {
  grid-area: heading;
  overflow-y: auto;
  border-bottom: 0;
  border-radius: 1.2rem 1.2rem 0 0;
}

.heading h1 {
  margin: 0 0 1.25rem;
  padding-bottom: 1.1rem;
  border-bottom: 1px solid var(--hairline);
  color: var(--pink);
  font-size: 2.5rem;
  line-height: 1.05;
}

.heading h1 span {
  display: block;
  color: var(--cream);
  font-size: 1.25rem;
  font-style: italic;
  font-weight: 400;
  letter-spacing: 0;
  line-height: 1.4;
}

.place,
.tally dt {
  margin: 0;
  color: var(--mist);
  font-size: 0.72rem;
  font-weight: 600;
  letter-spacing: 0.1em;
  text-transform: uppercase;
}

.heading h2 {
  margin: 0.15rem 0 0.5rem;
  font: 700 1.7rem / 1.2 var(--font-heading);
  overflow-wrap: anywhere;
}

.offers { display: flex; flex-wrap: wrap; gap: 0.4rem; margin-bottom: 0.7rem }

.advice {
  margin: 0;
  color: var(--mist);
  font-size: 0.98rem;
  line-height: 1.5;
  overflow-wrap: anywhere;
  white-space: pre-wrap;
}

/* It goes when the pointer leaves the forest, so nobody could scroll to it. If there's no room, it
   covers the advice. */
.survey {
  position: sticky;
  bottom: 0;
  margin: 1rem 0 0;
  padding: 0.6rem 0.8rem;
  border-radius: var(--radius);
  background: #1c3c40;
  font-size: 0.88rem;
  line-height: 1.4;
}

/* The controls */

.controls {
  display: grid;
  grid-area: controls;
  grid-template:
    "tally tally" auto
    "gauge rise" 4rem
    "gauge fall" 4rem
    "actions actions" auto
    / 4.6rem 1fr;
  gap: 0.6rem;
  padding-top: 0.5rem;
  border-top: 0;
  border-radius: 0 0 1.2rem 1.2rem;
}

.tide {
  height: auto;
  justify-content: start;
  gap: 0.6rem;
  padding: 0 1rem;
  border: 0;
  color: #06303a;
  font-size: 1.2rem;
  font-weight: 700;
  touch-action: manipulation;
}

.tide:hover { filter: brightness(1.08) }
.tide:active { translate: 0 2px }
.tide.spent { opacity: 0.45 }
.tide svg { width: 1.6rem; height: 1.6rem }
.tide-rise { grid-area: rise; background: #6fd6e0; box-shadow: inset 0 -4px #3ba9bb }
.tide-fall { grid-area: fall; background: #ecd596; box-shadow: inset 0 -4px #c7a662 }

.tide kbd {
  margin-left: auto;
  border: 0;
  background: rgb(6 48 58 / 0.14);
  box-shadow: none;
  color: inherit;
}

.gauge {
  position: relative;
  display: grid;
  grid-area: gauge;
  grid-auto-rows: 1fr;
  overflow: hidden;
  border-radius: var(--radius);
  background: rgb(0 0 0 / 0.3);
}

.gauge-water {
  position: absolute;
  inset: auto 0 0;
  box-sizing: border-box;
  border-top: 2px solid #d7fffa;
  background: linear-gradient(#1b9fb8, #0b5f80);
  transition: height 0.65s ease-in-out;
}

.gauge-mark {
  position: relative;
  display: flex;
  align-items: center;
  color: var(--mist);
  font-size: 0.85rem;
}

.gauge-mark i { width: 1rem; height: 100% }
.gauge-mark span { flex: 1; line-height: 1; text-align: center }
.gauge-mark.current { color: white; font-size: 1.35rem; font-weight: 800 }

.tally {
  display: flex;
  grid-area: tally;
  justify-content: space-between;
  margin: 0;
}

.tally div { display: flex; align-items: baseline; gap: 0.6rem }
.tally dd { margin: 0; font: 700 1.9rem var(--font-heading); font-variant-numeric: lining-nums }
.tally .over dd { color: #ffb08a }

.actions {
  display: flex;
  grid-area: actions;
  gap: 0.4rem;
}

.actions > button,
.offers > button:not(.primary),
.tools button {
  flex: auto;
  gap: 0.35rem;
  min-height: 2.6rem;
  padding: 0 0.4rem;
  border-color: var(--hairline);
  background: rgb(255 255 255 / 0.06);
  color: var(--cream);
  touch-action: manipulation;
}

.actions > button:hover:enabled,
.offers > button:not(.primary):hover,
.tools button:hover { background: rgb(255 255 255 / 0.16) }

.tools {
  display: flex;
  grid-area: tools;
  gap: 0.4rem;
  padding-block: 0 0.6rem;
  border-block: 0;
}

.tools svg { width: 1.15rem; height: 1.15rem }
.tools button[aria-pressed="true"] { color: var(--gold) }

/* The message */

/* The bar's height is fixed, so that the forest never moves. A long message grows upward, and goes
   above the bar's button if there's no room beside it. */
.message-bar {
  position: relative;
  display: flex;
  flex-wrap: wrap;
  grid-area: message;
  align-content: end;
  align-items: end;
  justify-content: center;
  gap: 0.6rem;
}

.message {
  flex: 1 1 min-content;
  max-width: max-content;
  margin: 0;
  padding: 0.55rem 1.3rem;
  border: 1px solid var(--hairline);
  border-radius: 1.4rem;
  background: var(--glass);
  font-size: 1.05rem;
  line-height: 1.25;
  text-align: center;
  pointer-events: none;
}

.message.refused {
  border-color: #ff9a7a;
  background: #6b2620;
}

.message.hint {
  border-color: var(--gold);
  color: var(--gold);
}

/* The maker */

.game.making {
  grid-template:
    "heading forest" auto
    "controls forest" minmax(0, 1fr)
    "tools message" 3.6rem
    / 19.5rem minmax(0, 1fr);
}

.making #forest { cursor: crosshair; touch-action: none; user-select: none }
.making #forest:focus-visible { border-radius: 1.2rem; outline: 2px solid rgb(255 216 102 / 0.45); outline-offset: -2px }
.making .heading { padding-bottom: 0.6rem }
.making .controls { display: flex; flex-direction: column; padding-block: 0 0.4rem; border-block: 0; border-radius: 0 }
.making .actions > button { flex-direction: column; gap: 0.1rem; line-height: 1.1 }
.making .tools { padding-bottom: 0.9rem; border-bottom: 1px solid var(--hairline); border-radius: 0 0 1.2rem 1.2rem }

.title { display: flex; align-items: start; justify-content: space-between; gap: 0.4rem }

/* It has room for two lines, so that the brushes don't move as the verdict changes. */
#verdict {
  display: grid;
  align-items: center;
  height: 3.2rem;
  margin: 0;
  padding: 0 0.8rem;
  border-radius: var(--radius);
  background: #1c3c40;
  line-height: 1.2;
}

#verdict.fit { color: var(--gold); font-size: 1.3rem; font-weight: 700 }

.shelves { display: grid; flex: 1; align-content: start; gap: 0.7rem; margin: 0 -0.3rem; padding: 0.3rem; overflow-y: auto }
.shelf { display: flex; flex: auto; flex-wrap: wrap; align-items: center; gap: 0.25rem }
.shelf > span { width: 100%; color: var(--mist); font-size: 0.8rem; font-weight: 600 }
.shelf kbd { margin-left: 0.5rem; color: var(--cream) }
.shelves .advice { font-size: 0.88rem; line-height: 1.35 }
.levels { display: flex; gap: 0.9rem }

.shelf button {
  flex: auto;
  min-width: 0;
  min-height: 2.5rem;
  padding: 0 0.25rem;
  border-color: var(--hairline);
  border-radius: 0.55rem;
  background: rgb(255 255 255 / 0.06);
  color: var(--cream);
  touch-action: manipulation;
}

.shelf button:hover { background: rgb(255 255 255 / 0.16) }
.shelf button[aria-pressed="true"] { background: var(--cream); color: var(--deep) }
.levels button[aria-pressed="true"] { background: #6fd6e0 }
.shelf button span { flex: 1; min-width: 1rem }
.shelf i { display: block; height: 0.35rem; margin-top: 0.1rem; border-radius: 0.2rem }
.shelf i.channel { background: #1676b4 }

/* Dialogs */

.game dialog {
  border: 1px solid var(--hairline);
  border-radius: 1.2rem;
  background: #0b3138;
  color: var(--cream);
}

.game dialog h2 { margin: 0; font: 700 1.9rem / 1.2 var(--font-heading); overflow-wrap: anywhere }
.game dialog > header { display: flex; align-items: center; gap: 1rem }
.game dialog > header > :nth-child(2) { margin: 0 0 0 auto; color: var(--mist) }

.stars { display: inline-flex; gap: 0.1em; color: rgb(200 255 235 / 0.3) }
.stars span { display: flex }
.stars svg { width: 1em; height: 1em }
.stars .earned svg { fill: var(--gold); color: var(--gold) }

.victory { width: min(23rem, 92vw); text-align: center }
.victory::backdrop { background: rgb(4 24 28 / 0.35); backdrop-filter: none }
.victory .stars { justify-content: center; margin-bottom: 0.5rem; font-size: 3rem }
.victory .summary { margin: 0.4rem 0 0; color: var(--mist); font-size: 1rem }
.victory footer { justify-content: center; margin-top: 1.4rem }

@media (prefers-reduced-motion: no-preference) {
  .victory .earned { animation: pop 0.45s backwards cubic-bezier(0.3, 1.8, 0.6, 1) }
  .victory .earned:nth-child(2) { animation-delay: 0.15s }
  .victory .earned:nth-child(3) { animation-delay: 0.3s }
}

@keyframes pop {
  from { opacity: 0; scale: 0.2 }
}

.brief { width: min(28rem, 92vw) }
.game .brief h2 { font-size: 1.5rem }
.brief textarea { width: 100%; max-height: min(14rem, 35dvh) }
.brief textarea[readonly] { margin-top: 0.8rem; font-size: 0.8rem; word-break: break-all }
.brief p { margin: 0.6rem 0 0; color: var(--mist) }

.atlas { width: min(58rem, 94vw); max-width: none }

.atlas > header { flex-wrap: wrap; gap: 0.3rem 1rem }

.atlas ol,
.atlas ul {
  display: grid;
  grid-template-columns: repeat(auto-fill, minmax(min(11.5rem, 36vw), 1fr));
  gap: 0.7rem;
  margin: 1rem 0 0;
  padding: 0;
  list-style: none;
}

.atlas li { position: relative; display: grid; margin: 0 }

.atlas .plain,
.atlas ul li {
  display: grid;
  grid-template-columns: minmax(0, 1fr) auto;
  align-content: start;
  gap: 0.15rem 0;
  padding: 0.5rem 0.7rem 0.7rem;
  border: 1px solid transparent;
  border-radius: var(--radius);
  background: rgb(160 230 200 / 0.1);
  text-align: start;
}

.atlas .plain:hover { background: rgb(160 230 200 / 0.2) }
.atlas [aria-current="true"]:is(li, button) { border-color: var(--pink) }
.atlas canvas { grid-column: span 2; width: 100%; height: 7.5rem }
.atlas strong { grid-column: span 2; overflow-wrap: anywhere }
.atlas small { color: var(--mist) }
.atlas ol .icon { position: absolute; top: 0.2rem; right: 0.2rem }

#my-forests { margin-top: 1.6rem; outline: 0 }
#my-forests > header { display: flex; align-items: center; justify-content: space-between }
#my-forests h3 { margin: 0; font: 700 1.5rem / 1.2 var(--font-heading) }
#my-forests > p { margin: 0.6rem 0 0 }
#my-forests li { grid-template-rows: auto auto 1fr auto }
.card-actions { display: grid; grid-column: span 2; grid-template-columns: repeat(6, 1fr); gap: 0.3rem; margin-top: 0.3rem }
.card-actions > button { grid-column: span 3; min-width: 0 }
.card-actions > .icon { grid-column: span 2; width: auto }
.game .icon { color: var(--mist) }
.game .trouble { color: #ffb08a }

.help { width: min(50rem, 94vw); max-width: none; font-size: 0.95rem }
.help > p { margin: 0.6rem 0 1.2rem; color: var(--mist) }
.help-columns { display: flex; flex-wrap: wrap; gap: 1.2rem 2.5rem }
.help ul { display: grid; flex: 2 1 20rem; align-content: start; gap: 0.8rem; margin: 0; padding: 0; list-style: none }
.help li { display: flex; gap: 0.8rem; margin: 0 }
.help li p { margin: 0; color: var(--mist) }
.help li strong { color: var(--cream) }
.help li svg { flex: none; width: 1.4rem; height: 1.4rem; color: var(--pink) }
.help dl { flex: 1 1 12rem; margin: 0; font-size: 0.85rem }
.help kbd { color: var(--cream); font-size: 0.95rem; font-weight: 700 }

/* Whatever its layout, a window that isn't tall is tightened. */

@media (height <= 700px) {
  .game { padding: 0.5rem }
  .heading { padding: 0.8rem 1rem }
  .tools, .controls { padding-inline: 1rem }
  .controls { grid-template-rows: auto 3rem 3rem auto; gap: 0.4rem; padding-block: 0 0.8rem }
  .heading h1 { margin-bottom: 0.7rem; padding-bottom: 0.6rem; font-size: 1.3rem }
  .heading h1 span { display: inline; font-size: 1rem }
  .heading h2 { font-size: 1.3rem }
  .advice { font-size: 0.88rem; line-height: 1.35 }
  .tally dd { font-size: 1.4rem }
  .shelves { gap: 0.35rem }
  .shelf button { min-height: 2.1rem }
  #verdict { height: 2.6rem }
}

/* The split layout. A container query has to ask for some size, so those below ask for any. */

@container split (width > 0) {
  .game,
  .game.making {
    grid-template:
      "heading forest controls" minmax(0, 1fr)
      "tools message controls" 3.2rem
      / 11rem minmax(0, 1fr) 11.5rem;
    column-gap: 0.2rem;
  }

  .heading, .tools, .controls { padding: 0.5rem 0.6rem }
  .heading h1, .tools span, .tide kbd, .survey { display: none }
  .tools { padding-top: 0; border-radius: 0 0 1.2rem 1.2rem }
  .controls { grid-template-columns: 3rem 1fr; grid-template-rows: auto 1fr 1fr auto; border-radius: 1.2rem }
  .tally div { gap: 0.3rem }
  .tide { gap: 0.2rem; padding: 0 0.5rem; font-size: 1rem }
  .actions { flex-wrap: wrap }
  .message { padding: 0.35rem 0.8rem; font-size: 0.85rem }

  .game.making { grid-template-columns: 9.5rem minmax(220px, 1fr) minmax(0, 14.5rem) }
  .making .controls { padding-block: 0.5rem; border: 1px solid var(--hairline); border-radius: 1.2rem }
  .making .tools { gap: 0.2rem; padding: 0 0.4rem 0.5rem }
  .making .tools button { padding: 0 }
  .making .heading h2 { font-size: 1.05rem }
  .shelf button { font-size: 0.8rem }
  .shelf kbd, .making .actions svg { display: none }
  .levels { gap: 0.5rem }
  #verdict { height: auto; min-height: 2.6rem; padding: 0.4rem 0.6rem }
}

/* Both column layouts */

@container column (width > 0) {
  .game {
    --message-height: 3.4rem;
    --panel-padding: 0.6rem;
    --tide-height: 2.9rem;
    --tide-gap: 0.4rem;

    grid-template:
      "heading" auto
      "forest" minmax(14rem, 1fr)
      "message" var(--message-height)
      "controls" auto
      "tools" auto
      / minmax(0, 1fr);
    min-height: 36rem;
    padding: 0;
  }

  .heading, .tools, .controls { padding: var(--panel-padding) 0.9rem; border: 0; border-radius: 0 }
  .heading { display: grid; grid-template-columns: 1fr auto; align-items: baseline }
  .heading h1 { margin: 0; padding: 0; border: 0; font-size: 1.05rem }
  .heading h1 span { display: inline; font-size: 0.9rem }
  .heading h2 { grid-column: span 2; margin-bottom: 0.2rem; font-size: 1.4rem }
  .advice { grid-column: span 2; font-size: 0.9rem; line-height: 1.35 }
  .survey, .tide kbd { display: none }
  .message-bar { padding: 0 0.6rem 0.4rem }
  .message { padding: 0.4rem 0.9rem; font-size: 0.92rem }
  .tools { padding-top: 0 }

  .controls {
    grid-template:
      "gauge rise tally" var(--tide-height)
      "gauge fall tally" var(--tide-height)
      "actions actions actions" auto
      / 3.8rem 1fr auto;
    gap: var(--tide-gap) 0.6rem;
    padding-bottom: 0.4rem;
  }

  .gauge-mark.current { font-size: 1.05rem }
  .tide { justify-content: center; padding: 0 0.3rem }
  .tally { flex-direction: column; justify-content: space-around }
  .tally div { justify-content: space-between }
  .tally dd { display: flex; justify-content: end; width: 1.2em; font-size: 1.5rem }
  .offers { grid-column: span 2; margin-bottom: 0.3rem }

  .game.making {
    grid-template:
      "heading" auto
      "forest" minmax(14rem, 1fr)
      "message" var(--message-height)
      "controls" minmax(9rem, auto)
      "tools" auto
      / minmax(0, 1fr);
  }

  /* The name keeps to one line, so that the brushes have room. */
  .making .heading { grid-template-columns: minmax(0, 1fr) minmax(0, 1fr); align-items: center; gap: 0.4rem; padding-block: 0.4rem }
  .making .title { align-items: center }
  .making .title > h2 { margin: 0; overflow: hidden; font-size: 1.1rem; text-overflow: ellipsis; white-space: nowrap }
  .making .controls { padding-top: 0.4rem }
  .making .tools { padding-bottom: 0.5rem; border: 0; border-radius: 0 }
  .making .place, .shelves .advice, .shelf kbd { display: none }
  #verdict { height: 2.6rem; padding: 0 0.5rem; font-size: 0.78rem }
  .shelves { gap: 0.3rem }
  .shelf { flex-wrap: nowrap }
  .shelf > span { flex: none; width: 3.4rem }
  .shelf button { min-height: 2.2rem; font-size: 0.8rem }
  .levels { gap: 0.5rem }
}

/* The upright column. Raise and Lower have their usual padding, unless a scroll bar leaves less
   than the smallest window's 20rem. The 0.1rem allows for rounding. */

@container upright (width >= calc(20rem - 0.1rem)) {
  .tide { padding: 0 1rem }
}

/* The scrolling column. The forest has at least 180px. If it can, it leaves room in view for the
   message, Raise and Lower, and in the maker for a finger to scroll by. */

@container scrolling (width > 0) {
  .game,
  .game.making {
    --spare: 0.3rem;
    --kept-in-view: calc(
      var(--message-height) + var(--panel-padding) + 2 * var(--tide-height) + var(--tide-gap) + var(--spare)
    );

    grid-template-rows: auto max(180px, 100dvh - var(--kept-in-view)) var(--message-height) auto auto;
    height: auto;
    min-height: 0;
  }
}
