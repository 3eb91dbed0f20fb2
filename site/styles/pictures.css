/* What every picture of the parasol shares. */
.patchwork { stroke: var(--night); stroke-width: 0.045; stroke-linejoin: round }
.ribs { fill: none; stroke: #fff; stroke-opacity: 0.4; stroke-width: 0.25 }
.hem { fill: none; stroke: var(--brass); stroke-width: 1; stroke-linejoin: round }
.brass { fill: var(--brass); stroke: #8a6420; stroke-width: 0.3 }

/* The canopy from above. */
.zoomer { grid-area: 2 / 1; min-height: 0 }
.top-view { display: block; width: 100%; height: 100% }

.key-pointer {
  grid-area: 2 / 1;
  place-self: end start;
  z-index: 1;
  max-width: 11rem;
  margin: 0.75rem;
  padding: 0.5rem 0.75rem;
  border-radius: var(--radius);
  background: var(--night);
  font-size: 0.8125rem;
  pointer-events: none;
}

.key-pointer:not(:focus) { opacity: 0 }

.lit-tile {
  fill: #fff;
  fill-opacity: 0.45;
  stroke: #fff;
  stroke-width: 0.9;
  stroke-linejoin: round;
}

.overlay { fill: none; stroke-linecap: round; pointer-events: none }
.overlay .casing { stroke: var(--night); stroke-width: 1.7 }
.overlay .thread { stroke-width: 0.8 }

/* The loom. */
.loom-figure {
  display: grid;
  grid-template-columns: 15.5rem 1fr;
  align-items: center;
  gap: 0.5rem;
  margin: 0;
}

.loom-figure figcaption { color: var(--muted-foreground); font-size: 0.8125rem; line-height: 1.4 }
.loom { display: block; width: 100%; cursor: grab; touch-action: none; user-select: none }
.loom.dragging { cursor: grabbing }
.hoop { fill: var(--night); stroke: var(--brass); stroke-width: 2 }
.threads path { fill: none; stroke-width: 1 }

.threads text {
  fill: var(--night);
  font-size: 11px;
  font-weight: 700;
  text-anchor: middle;
  dominant-baseline: central;
}

.threads.lit path { stroke-width: 2.8 }
.threads.lit circle { stroke: var(--foreground); stroke-width: 2 }
.crossings { stroke: #fff; stroke-width: 3.6; stroke-linecap: round }
.meetings { stroke: #ffb020; stroke-width: 12; stroke-linecap: round }
.lit-crossing { stroke: #fff; stroke-width: 11; stroke-linecap: round }

/* The twirl. */
.twirl-view {
  display: block;
  grid-row: 2;
  width: 100%;
  /* At full tilt the handle hangs out below, and has to clear the caption. */
  height: 97%;
  cursor: grab;
  touch-action: pan-y;
  overflow: visible;
  stroke-linecap: round;
}

.twirl-view:focus { outline: none }
.twirl-view:focus-visible { outline: 2px solid var(--brass); outline-offset: -4px }
.twirl-view .away { visibility: hidden }

/* Without it, what's behind would glint between the diamonds. */
.lining { fill: var(--night) }
.facet .patchwork { stroke: none }
.facet .lines { fill: none; stroke: var(--night); stroke-width: 0.045; stroke-linecap: butt }

.shade {
  fill: var(--night);
  stroke: #fff;
  stroke-opacity: 0.3;
  stroke-width: 0.3;
  stroke-linejoin: round;
}

.shaft { stroke: #c99a5b; stroke-width: 2.4 }
.grip { stroke: #8c3b22; stroke-width: 4.6 }
.spike { stroke: var(--brass); stroke-width: 2 }
.cord { stroke: var(--brass); stroke-width: 0.6 }

.rings {
  display: grid;
  grid-template-columns: 10rem 1fr;
  align-items: center;
  gap: 1rem;
  margin-inline: 0;
}

/* The wedges, pulled apart. */
.cutting-table {
  grid-area: 2 / 1;
  display: grid;
  grid-template: minmax(0, 1fr) / 6fr 5fr;
  gap: 1rem;
  padding: 3.25rem 1.5rem 1rem;
}

.wedge-map { width: 100%; height: 100% }
.wedge-map [role="button"] { cursor: pointer; outline: none }
.edge { fill: none; stroke: var(--night); stroke-width: 0.4; stroke-linejoin: round }
.wedge-map .alike .edge { stroke: #fff; stroke-width: 0.7 }

.wedge-map [aria-pressed="true"] .edge, .wedge-map :hover > g > .edge {
  stroke: #fff;
  stroke-width: 2.2;
}

.wedge-map :focus-visible .edge { stroke: var(--brass); stroke-width: 3.5 }

.wedge-number {
  fill: currentColor;
  font-size: 9px;
  font-weight: 700;
  text-anchor: middle;
  dominant-baseline: central;
}

/* A template. Its lengths are millimeters. */
.template {
  display: flex;
  flex-direction: column;
  justify-content: center;
  gap: 0.5rem;
  min-width: 0;
  margin: 0;
}

/* Quick clicks on a piece mustn't zoom the page or select its letters. */
.template svg { width: 100%; min-height: 0; touch-action: manipulation; user-select: none }

/* A touch-up can change the name, and the piece has to stay under the pointer for the next click. */
.template figcaption {
  flex: none;
  height: 2lh;
  overflow-y: auto;
  color: inherit;
  font-weight: 600;
  line-height: 1.25;
  text-align: center;
}

.template .tracing .patchwork, .template .tracing text { cursor: pointer }

/* The keyboard's hint keeps to the map's side, clear of the template. */
.cutting-table + .key-pointer { max-width: min(11rem, 42%); margin: 0.25rem }
.key-pointer b { display: block; min-height: 1lh }
.key-piece path { fill: none; stroke-linejoin: round; vector-effect: non-scaling-stroke }
.key-piece .casing { stroke: var(--night); stroke-width: 6 }
.key-piece .thread { stroke: #fff; stroke-width: 2.5 }
.paper { fill: #fff }
.join { fill: none; stroke: #a99fb8; vector-effect: non-scaling-stroke }

.sheet-name { fill: #554b63; stroke: #fff; stroke-linejoin: round; paint-order: stroke }
.printout .sheet-name { fill: #000 }

/* Letters are drawn over this one, and have to stand out from it. */
.sheet-name.beneath { fill: #a99fb8 }

.tracing .patchwork { stroke: #000; stroke-width: 0.35 }
.tracing text { fill: #000; fill-opacity: 1; text-anchor: middle; dominant-baseline: central }
.stitching, .cutting, .notches { fill: none; stroke: #000; stroke-width: 0.7; stroke-linejoin: round }
.cutting { stroke-dasharray: 4 2.5 }
