@import "stet/look";

@palette { color: #d9b36c; gray: warm }

:root {
  --gold: #e2c083;
  --hairline: rgb(226 192 131 / 0.2);
  --font-heading: "Iowan Old Style", "Palatino Linotype", Palatino, Georgia, serif;
}

body, .workshop { background: #0d0a0e }

/* The layout is one column on a phone, two on a tablet, and three on a wide screen. The tray is
   never taller than the window, less the room that's needed under it. */

.workshop {
  --row-gap: 1.25rem;
  display: flex;
  flex-direction: column;
  min-height: 100dvh;
  gap: var(--row-gap) 2rem;
  padding: 1rem max(1rem, 50% - min(20rem, 50svh - 4.25rem));
}

/* This lets a refusal stick anywhere down the column. */
.velvet { display: contents }

/* A short window has the tray fixed at one side, and the column scrolls by it. */
@media (min-width: 34rem) and (height < 37.5rem) {
  .workshop {
    --tray: min(100svh - 2rem, 100vw - 19.5rem);
    --margin: max(1rem, (100vw - var(--tray) - 26rem) / 2);
    --row-gap: 0.75rem;
    padding-inline: calc(var(--margin) + var(--tray) + 1.5rem) var(--margin);
  }

  .workshop #tray { position: fixed; top: 1rem; left: var(--margin); width: var(--tray) }
  .workshop h1 { font-size: 1.5rem }
  .caption .row { container-type: inline-size }
}

@media (min-width: 46rem) and (min-height: 37.5rem) {
  .workshop {
    --tray: calc(100dvh - 9.5rem);
    display: grid;
    grid-template:
      "tray title" auto
      "tray size" auto
      "tray shapes" auto
      "tray controls" auto
      "box controls" 1fr
      / minmax(0, var(--tray)) 15rem;
    place-content: start center;
    padding: 1.5rem;
  }

  .velvet { display: flex; flex-direction: column; gap: var(--row-gap) }
  .caption .row { container-type: inline-size }
}

@media (min-width: 72rem) and (min-height: 37.5rem) {
  .workshop {
    grid-template:
      "title tray size" auto
      "title tray controls" auto
      "shapes tray controls" auto
      "box tray controls" 1fr
      / 14rem minmax(0, var(--tray)) 15rem;
  }
}

.workshop > header { grid-area: title }
.workshop > header p { margin: 0.6rem 0 0; color: var(--muted-foreground) }

h1 { margin: 0; font-size: 2.1rem; font-weight: 400; line-height: 1.05 }
h1 em { white-space: nowrap; color: #ff3d62 }

/* The tray */

.velvet { grid-area: tray }

#tray {
  display: block;
  width: 100%;
  border-radius: 1.25rem;
  background: radial-gradient(circle at 50% 45%, #211826, #100b14 85%);
  box-shadow: 0 0 0 1px var(--hairline), 0 0 0 6px #0d0a0e, 0 0 0 7px rgb(226 192 131 / 0.1);
  cursor: crosshair;
  touch-action: none;
  user-select: none;
}

.lamp { cursor: grab; outline: none }
.lamp.held { cursor: grabbing }
:is(.lamp, .nib) text { fill: #ffedc9; font: italic 26px var(--font-heading); text-anchor: middle }
.lamp-ring { fill: none; stroke: var(--gold); stroke-width: 2; stroke-dasharray: 2 6.4; stroke-linecap: round }
.lamp:is(:hover, :focus-visible, .held) .lamp-ring { stroke: white; stroke-dasharray: none }

.nib { opacity: 0; outline: none; pointer-events: none }
.nib:focus-visible { opacity: 1 }
.nib path { stroke: white; stroke-width: 3; stroke-linecap: round }

.glow { filter: blur(var(--blur)) }

.replay { fill: rgb(226 192 131 / 0.12); stroke: var(--gold); stroke-width: 1.6; stroke-linejoin: round }

/* The gem fades in over the lines of its cut, and stands back while something new is drawn. */
.jewel, .lamp { transition: opacity 0.6s }
.replay { opacity: 0; transition: opacity 0.3s 0.5s }
.cutting .jewel { opacity: 0; transition: none }
.cutting .replay { opacity: 1; transition: none }
.sketching .replay { opacity: 0; transition: none }
.sketching :is(.jewel, .lamp) { opacity: 0.08; transition-duration: 0.2s; pointer-events: none }

/* A hole is drawn over the gem, so that stays, and the ink gets a dark edge to show against it. */
.piercing .replay { transition: none }
.piercing .jewel { transition-duration: 0.2s }
.piercing .lamp { opacity: 0.08; transition-duration: 0.2s; pointer-events: none }
.piercing :is(.ink, .nib) { filter: drop-shadow(0 0 1.5px #0d0a0e) drop-shadow(0 0 1.5px #0d0a0e) }

.ink { fill: none; stroke: var(--gold); stroke-width: 2; stroke-linecap: round; stroke-linejoin: round }
.ink .line { fill: rgb(226 192 131 / 0.06); stroke-width: 5 }
.ink .way-back { stroke-dasharray: 1 10; opacity: 0.7 }
.ink .start { fill: rgb(226 192 131 / 0.15) }
.ink .tap { fill: var(--gold) }

/* The buttons have a line of their own, so that they stay put as the words change. */
.caption { display: grid; gap: 0.25rem; --gap: 0.25rem }

/* A refusal stays in sight, wherever the page has been scrolled to. */
.caption:has(.warning) { display: contents }

.caption p:has(.warning) {
  position: sticky;
  inset-block: 0.25rem;
  z-index: 1;
  margin-bottom: calc(0.25rem - var(--row-gap));
  background: #0d0a0e;
  box-shadow: 0 0 0 0.25rem #0d0a0e;
}

/* Where height is short, the buttons give up their icons to take fewer lines. */
@container (max-width: 35rem) {
  .caption button { padding-inline: 0.5rem }
  .caption button svg { display: none }
}

.caption p { margin: 0; font-family: var(--font-heading); font-size: 1.1rem; color: var(--gold) }
.caption [aria-pressed="true"] { background: var(--gold); color: #0d0a0e }

/* The panels */

.workshop section { display: grid; gap: 0.75rem; align-content: start }
.shapes { grid-area: shapes }
.controls { grid-area: controls; display: grid; gap: 1.6rem; align-content: start }

h2 {
  margin: 0;
  padding-bottom: 0.4rem;
  border-bottom: 1px solid var(--hairline);
  color: var(--gold);
  font: 1.15rem var(--font-heading);
}

/* It's all on one line, so that it's on a phone's first screen. */
.workshop .size { grid-area: size; grid-template-columns: auto 1fr 1fr; gap: 0.4rem; align-items: center }
.size h2 { padding: 0 0.4rem 0 0; border: none }
.size button { padding-inline: 0 }

.chosen { float: right; color: var(--muted-foreground) }

.tiles { display: grid; grid-template-columns: repeat(3, 1fr); gap: 0.4rem }

@media (width < 34rem), (width < 46rem) and (min-height: 37.5rem) {
  .shapes .tiles { grid-template-columns: repeat(6, 1fr); gap: 0.1rem }
}

.tile, .swatch { border: 1px solid transparent; border-radius: 0.6rem }
:is(.tile, .swatch):hover { background: rgb(226 192 131 / 0.08) }
:is(.tile, .swatch)[aria-pressed="true"] { border-color: rgb(226 192 131 / 0.55); background: #1b141f }

.tile {
  display: grid;
  justify-content: center;
  justify-items: center;
  gap: 0.2rem;
  padding: 0.5rem 0.1rem 0.35rem;
  color: var(--muted-foreground);
  font-size: 0.75rem;
}

.shapes svg {
  width: 2.5rem;
  height: 2.5rem;
  fill: rgb(226 192 131 / 0.1);
  stroke: var(--gold);
  stroke-width: 24;
  stroke-linejoin: round;
}

.swatches { display: grid; grid-template-columns: repeat(6, 1fr) }
.swatch { display: grid; place-content: center; padding: 0.3rem 0 }
.swatch svg { width: 1.9rem; height: 1.9rem }

.segmented { display: flex; width: 100% }
.segmented button { flex: 1; padding-inline: 0 }
.controls .tiles button { padding-inline: 0 }

/* The jewel box */

.box { grid-area: box }
.box :is(p, ul) { margin: 0; padding: 0; list-style: none; outline: none }
.box li { position: relative; margin: 0 }
.box .tile { display: block; width: 100%; padding: 0.5rem; background: #1b141f }
.box .tile svg { display: block; width: 100%; overflow: visible }

@media (max-width: 71.99rem) {
  .box .tiles { grid-template-columns: repeat(auto-fill, minmax(5rem, 1fr)) }
}

.remove {
  position: absolute;
  inset: -0.3rem -0.3rem auto auto;
  display: grid;
  place-content: center;
  width: 1.5rem;
  height: 1.5rem;
  min-height: 0;
  border-radius: 50%;
  background: #352b3a;
}

@media (hover: hover) {
  .box li:not(:hover, :focus-within) .remove { opacity: 0 }
}
