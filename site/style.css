/* This has how each part looks, and then, under "Layouts", all that depends on the window. */
@import "stet/look";

@palette { color: #f0a63c; gray: warm }

:root {
  --font-heading: Rockwell, "Roboto Slab", Charter, Georgia, serif;
  --radius: 10px;
  --font-size: 15px;
  --night: #16241f;
  --cream: #fff0c8;
  --gold: #f4b942;
  --faint: #b5c2b4;
  --well: #ffffff0f;
  --seam: #ffffff24;
}

/* The pictures are sized in vw, which counts a scrollbar's room. The column doesn't grow to fit
   them, so that room comes out of the game's padding. */
body {
  display: grid;
  grid-template-columns: minmax(0, 1fr);
  min-height: 100dvh;
  background: radial-gradient(ellipse at 50% 30%, #243a31, var(--night) 75%) fixed var(--night);
}

.game {
  display: grid;
  justify-content: center;
  align-content: center;
  box-sizing: border-box;
  color: #f6f1e4;
  background: none;
  outline: none;
}

/* The page may be centered, and a shorter panel mustn't move things under the finger that started.
   50rem is just over what the tallest one needs, which is the trailhead's on a touch screen. */
.game:has(.stage) { min-height: min(100dvh, 50rem) }

.game > header { grid-area: header; display: flex; justify-content: space-between }

h1 { margin: 0; line-height: 1.05; color: var(--cream) }
h2 { margin: 0; font-size: 1.4rem }

.tools { display: flex; gap: 2px }
.tools button { background: none; color: var(--faint) }
.tools button:hover { background: var(--seam) }

dialog.help { width: min(34rem, 100vw - 24px); background: #1f332b }
.help h2 { outline: none }
.help p { color: inherit }
.help dl * { border-color: var(--seam) }
.help b { color: var(--gold) }
.help > * + * { margin-top: 12px }

.stage {
  grid-area: stage;
  align-self: start;
  container-type: inline-size;
  overflow: hidden;
  border-radius: 14px;
  box-shadow: 0 16px 50px #0008;
  user-select: none;
  -webkit-user-select: none;
  -webkit-tap-highlight-color: transparent;
}

canvas {
  display: block;
  width: 100%;
  height: auto;
  aspect-ratio: 4 / 5;
}

.stage:is([data-phase="ready"], [data-phase="waiting"]) canvas { cursor: pointer }
.stage[data-phase="climbing"] canvas { cursor: pointer; touch-action: none }

.caption, .curtain span {
  padding: 8px 18px;
  border-radius: 99px;
  background: #16241fe0;
  color: var(--cream);
  font-weight: 600;
  white-space: nowrap;
}

.caption {
  position: absolute;
  top: 1.8cqw;
  padding: 0.3em 1.1em;
  font-size: clamp(min(0.75rem, 6cqw), 3cqw, 1.15rem);
  left: 50%;
  translate: -50%;
  pointer-events: none;
}

.curtain {
  position: absolute;
  inset: 0;
  display: grid;
  place-content: center;
  width: 100%;
  height: 100%;
  background: #16241f55;
}

.curtain span { display: flex; align-items: center; gap: 8px; font-size: min(1.3rem, 10cqw) }

.panel {
  grid-area: panel;
  position: relative;
  display: flex;
  flex-direction: column;
  gap: 14px;
}

.panel .row > button { flex: 1 }
.lead { margin: 0; color: var(--faint) }

button { touch-action: manipulation }
.panel button:not(.primary) { background: #ffffff1c }
.panel button:not(.primary, :disabled):hover { background: #ffffff30 }
button.big { min-height: 52px; font-size: 1.1rem; font-weight: 700 }
button.primary { background: var(--gold); color: #2a1c08 }

.steering { display: grid; grid-template-columns: 1fr auto; row-gap: 14px }
.steering :is(progress, .big) { grid-column: 1 / -1 }
.finish { height: auto; padding-inline: 10px; font-size: 0.875rem; line-height: 1.2; white-space: normal; text-align: start }

progress { width: 100%; background: var(--seam) }
progress::-webkit-progress-bar { background: var(--seam) }

.peaks { display: grid; gap: 4px; padding: 0; border: 0 }
.peaks legend, h3 {
  font: 700 0.75rem var(--font-sans);
  letter-spacing: 0.08em;
  text-transform: uppercase;
  color: var(--faint);
}

.peaks label {
  display: flex;
  align-items: center;
  gap: 10px;
  margin: 0;
  padding: 7px 12px;
  border: 1px solid transparent;
  border-radius: var(--radius);
  background: var(--well);
  cursor: pointer;
}

.peaks .name { flex: 1 }
.peaks label:has(:checked) { border-color: var(--gold) }

.figures { display: flex; flex-wrap: wrap; gap: 6px; margin: 0 }
.figures div { flex: 1; padding: 8px 12px; border-radius: var(--radius); background: var(--well) }
.figures dt { font-size: 0.8rem; color: var(--faint) }
.figures dd { margin: 0; font-size: 1.25rem; font-weight: 700; font-variant-numeric: tabular-nums }

.group { display: grid; gap: 6px }
.group h3 { margin: 0 }

.guide { display: grid; gap: 7px; margin: 0; padding: 0; list-style: none; font-size: 0.875rem }
.guide li { display: flex; align-items: center; gap: 10px; margin: 0; line-height: 1.3; color: var(--faint) }
.guide p { margin: 0 }
.guide b { color: var(--cream) }
.guide i:not(.hiker) { flex: none; width: 30px; height: 30px; border-radius: 7px }
.guide .meadow { background: radial-gradient(#fdf3c8 1px, #0000 1.5px) 2px 3px / 13px 11px #94b359 }
.guide .scree { background: radial-gradient(#8f877f 1.2px, #0000 1.7px) 0 0 / 7px 5px #c3bbb0 }
.guide .forest { background: conic-gradient(from 155deg at 50% 0, #1d3f2e 25deg, #4b8f5a 0 50deg, #0000 0) 0 0 / 10px 15px #2c5238 }
.guide .crag { background: conic-gradient(from 135deg at 50% 15%, #46425a 40deg, #948d9c 0 90deg, #0000 0) 0 0 / 15px 15px #5d5868 }

i.hiker { width: 12px; height: 12px; border-radius: 6px }

.months { display: flex; gap: 6px; margin: 0; padding: 0; list-style: none }
.months li {
  flex: 1;
  margin: 0;
  padding: 7px 0;
  border: 1px solid transparent;
  border-radius: var(--radius);
  background: var(--well);
  font-size: 0.8rem;
  text-align: center;
  color: var(--faint);
}

.months li[aria-current] { border-color: var(--gold) }
.months b { display: block; font-size: 1.25rem; color: var(--cream) }

.bar { display: flex; height: 12px; overflow: hidden; border-radius: 6px }
.bar i { transition: flex-grow 0.5s }

/* These have two columns, or one in a narrow panel. */
.fates, .marks, .cutters {
  display: grid;
  grid-template-columns: repeat(auto-fit, minmax(max(130px, 40%), 1fr));
  gap: 2px 24px;
  margin: 0;
}

:is(.fates, .cutters) div { display: flex; justify-content: space-between }
:is(.fates, .cutters) dt, .marks li { display: flex; align-items: center; gap: 8px; color: var(--faint) }
.fates dt i, .marks i { width: 18px; height: 7px; border-radius: 4px }
:is(.fates, .cutters) dd { margin: 0; font-weight: 700; font-variant-numeric: tabular-nums }

.marks { margin-top: 2px; padding: 0; list-style: none }
.marks li { margin: 0; font-size: 0.875rem }

/* A gully is nearly as dark as the page, so its sample has a rim of meadow. */
.marks .gully { border-block: 1px solid; box-shadow: 0 0 0 1.5px #94b359 }

.marks .outline { border: 2px solid }

.maps { grid-area: stage; display: grid; grid-template-columns: 1fr 1fr; align-self: start }
.maps figure { min-width: 0; margin: 0 }
.maps figcaption { margin: 0 0 6px; color: var(--faint) }
.maps figcaption b { font: 700 var(--map-title-size) var(--font-heading); color: var(--cream) }
.maps .zoomable-frame { border-radius: 14px }
.maps button { background: #ffffff1c; color: var(--cream) }
.maps .zoomable-buttons { flex-direction: row }

/* The maps zoom together, so one set of buttons does for both. */
.maps figure:first-child .zoomable-buttons { display: none }

.verdict h2 { font-size: 1.05rem; font-weight: 500; outline: none }
.verdict h2 b { display: block; font: 700 var(--score-size)/1 var(--font-heading); color: var(--gold) }
.rating { display: flex; flex-wrap: wrap; align-items: center; gap: 4px 10px; margin-top: 8px; color: var(--faint) }
.rating svg { width: 26px; height: 26px }

.bend { container-type: inline-size; display: grid; gap: 8px; padding: 10px; border-radius: var(--radius); background: var(--well); outline: none }
.bend b { color: var(--cream) }

/* There's room for the longest sentence, so that the buttons stay put from one bend to the next. */
.bend p { min-height: 2lh; margin: 0 }

@container (width < 290px) {
  .bend p { min-height: 3lh; font-size: 0.875rem; line-height: 1.3 }
  .bend button { padding-inline: 0; font-size: 0.875rem }
  .bend .row { gap: 4px }
  .bend .row button { font-size: 0.8rem }
  .bend .row svg { display: none }
}

.stars { display: inline-flex; gap: 2px; color: #ffffff50 }
.stars .won { color: var(--gold); fill: var(--gold) }

/* Layouts

   A window makes three separate choices, and each has a section below. They can be read in any
   order. A block that's inside another is for some of that one's windows, and adds to it.

   1. The panel     beside     over 760 wide, or from 640 wide if it's wider than it's high
                    below      any other window
   2. The maps      roomy      at least 960 by 480
                    stacked    under 640 wide, or up to 760 wide and at least 800 high
                    squeezed   any other window
   3. The score     full       at least 480 high
                    lowest     under 400 high and at least 640 wide
                    low        any other window

   src/layout.tests has what they promise. */

:root {
  --panel-width: 340px;

  /* The 80px are the gap of 36, the padding of 20 on each side, and 4 to spare. */
  --room-beside-panel: calc(100vw - var(--panel-width) - 80px);

  /* A picture is 0.8 times as wide as it's high, so two of this width fill the window's height, but
     for 80px of padding and captions. */
  --widest-maps: calc((100dvh - 80px) * 1.6);
}

/* 1. The panel */

/* Below. The mountain still has to fit the window, under 60px of header and padding. */
body { align-content: start }

.game {
  grid-template: "header" "stage" "panel" / minmax(0, 520px);
  gap: 10px;
  padding: 10px 10px 24px;
}

.game > header { align-items: center }
h1 { font-size: 1.3rem }
.stage { position: relative; justify-self: center; width: min(100%, (100dvh - 60px) * 0.8) }

/* The panel may be out of view, so Finish takes the title's place. The tools keep 6rem. */
.game:has(.finish) { position: relative }
.game:has(.finish) h1 { opacity: 0 }
.panel:has(.finish) { position: static }
.finish { position: absolute; grid-area: header; inset: 0 auto auto 0; max-width: calc(100% - 6rem) }

/* Beside. The mountain is as tall as the window, but for the padding. */
@media (width > 760px), (width >= 640px) and (orientation: landscape) {
  body { align-content: center }

  .game {
    grid-template: "stage header" auto "stage panel" 1fr / auto var(--panel-width);
    gap: 16px 36px;
    padding: 20px;
  }

  .game > header { align-items: start }
  h1 { font-size: 2.1rem }
  .stage { position: sticky; top: 20px; width: min((100dvh - 40px) * 0.8, var(--room-beside-panel)) }

  /* If the mountain's name is above the fold, Finish goes beside that instead. It's still well
     above Start digging's place, where the next tap is meant for Turn. */
  @media (height >= 240px) {
    .game:has(.finish) { position: static }
    .game:has(.finish) h1 { opacity: 1 }
    .panel:has(.finish) { position: relative }
    .finish { position: static; grid-area: 1 / 2; margin-block: -8px; width: 8rem; max-width: none }
  }
}

/* 2. The maps */

/* Roomy. They take the mountain's place, and the zoom buttons are beside a caption. */
@media (width >= 960px) and (height >= 480px) {
  .maps {
    --map-title-size: 1.3rem;
    gap: 12px;
    width: min(var(--widest-maps), var(--room-beside-panel));
  }

  .maps .zoomable-buttons { inset: auto 0 calc(100% + 6px) auto }
}

/* Stacked or squeezed. There's no room for the zoom buttons beside a caption, so they go below.
   Stacked maps need nothing more, since they fill the column above the panel. */
@media (width < 960px), (height < 480px) {
  .maps { --map-title-size: 1.05rem; gap: 6px }
  .maps figcaption { font-size: 0.75rem }
  .maps .zoomable-buttons { position: static; justify-content: end; margin-top: 6px }
  .rating .badge { font-size: 0.8rem }

  /* Squeezed. The report has a frame of its own, in place of section 1's. The panel is beside the
     maps even in an upright window, where the bend's buttons would otherwise be below the fold. */
  @media (width > 760px), (width >= 640px) and (height < 800px) {
    .game:has(.maps) {
      grid-template: "stage header" auto "stage panel" 1fr / auto minmax(0, var(--panel-width));
      gap: var(--squeezed-row-gap) 14px;
      padding: 10px;
    }

    .game:has(.maps) h1 { font-size: var(--squeezed-title-size) }

    /* They stay in view as the panel scrolls. 64vw gives each map its 200px in a window of 640. */
    .maps { position: sticky; top: 10px; width: min(var(--widest-maps), 64vw) }
  }
}

/* 3. The score */

/* Full. */
.game { --score-size: 4rem; --squeezed-title-size: 1.1rem; --squeezed-row-gap: 10px }

/* Low. The score leaves room for the chosen bend and its buttons. */
@media (height < 480px) {
  .game { --score-size: 2.6rem }
  .panel:has(.verdict) { gap: 8px }
  .verdict h2 { font-size: 0.875rem }
  .rating { gap: 2px 6px; margin-top: 4px; font-size: 0.8rem }
  .rating svg { width: 18px; height: 18px }
  .bend { gap: 4px; padding: 6px }

  /* Lowest. A touch screen's taller buttons need some of the title's room too. */
  @media (width >= 640px) and (height < 400px) {
    .game { --score-size: 2rem; --squeezed-title-size: 0.875rem; --squeezed-row-gap: 2px }
  }
}
