@import "stet/look";

@palette { color: #c2186b; gray: warm }

:root {
  --font-heading: "Iowan Old Style", "Palatino Linotype", Palatino, Georgia, serif;
  --radius: 10px;
  --night: #1a1030;
  --brass: #f3d38a;
}

/* The stage fills the window, beside a column that scrolls by itself. */
.studio {
  display: grid;
  grid-template: "stage masthead" auto "stage controls" minmax(0, 1fr) / minmax(0, 1fr) 25rem;
  height: 100dvh;
}

.masthead { grid-area: masthead; padding: 1rem 1.25rem 0.5rem }
.masthead h1 { margin: 0; font-size: 1.45rem; line-height: 1.2 }
.masthead p { margin: 0.15rem 0 0; color: var(--muted-foreground); font-size: 0.875rem }

.stage {
  grid-area: stage;
  display: grid;
  grid-template: auto minmax(0, 1fr) auto / minmax(0, 1fr);
  color: #f6eefe;
  background: radial-gradient(circle at 50% 45%, #46296b, var(--night) 75%);
}

.zoomer { grid-row: 2; min-height: 0 }
.top-view { display: block; width: 100%; height: 100% }
.patchwork { stroke: var(--night); stroke-width: 0.045; stroke-linejoin: round }
.ribs { fill: none; stroke: #fff; stroke-opacity: 0.4; stroke-width: 0.25 }
.hem { fill: none; stroke: var(--brass); stroke-width: 1; stroke-linejoin: round }
.brass { fill: var(--brass); stroke: #8a6420; stroke-width: 0.3 }

/* The parasol is round, so the stage's words go in its corners. */
.stage { position: relative; overflow: hidden }
.caption { grid-row: 3; margin: 0; padding: 0 1rem 0.75rem; text-align: center; font-size: 0.875rem }
.notice { position: absolute; inset: 0.75rem auto auto 0.75rem; max-width: 15rem; pointer-events: none }

.toolbar { position: absolute; inset: 0.75rem 0.75rem auto auto; z-index: 1; display: flex; gap: 0.25rem; border-radius: var(--radius); background: #1a1030c0 }

.notice p {
  margin: 0;
  padding: 0.5rem 0.75rem;
  border-radius: var(--radius);
  color: #3b2800;
  background: #ffe9b0;
  font-size: 0.8125rem;
  line-height: 1.35;
}

.controls { grid-area: controls; display: grid; grid-template-rows: auto minmax(0, 1fr) }
.panel { display: flex; flex-direction: column; gap: 0.9rem; padding: 1rem 1.25rem; overflow-y: auto }
.panel h2 { margin: 0; font: 600 0.875rem var(--font-sans); letter-spacing: 0 }
.choice { display: flex; align-items: center; justify-content: space-between; gap: 0.5rem }
.choice .segmented button { min-width: 2.4rem }
.starters { display: grid; grid-template-columns: repeat(6, minmax(0, 1fr)); gap: 0.5rem }
.starters button { display: grid; grid-template-columns: 1fr; gap: 0.2rem; font-size: 0.75rem; text-align: center }
.starters svg { width: 100%; height: auto; border-radius: 50%; transition: rotate 0.8s }
.starters button:hover svg { rotate: 72deg }
.starters [aria-pressed="true"] { font-weight: 700 }
.starters [aria-pressed="true"] svg { outline: 2px solid var(--primary); outline-offset: 1px }
.sliders { display: grid; gap: 0.15rem }

.slider {
  display: grid;
  grid-template-columns: 5.75rem minmax(0, 1fr) 3.5rem;
  align-items: center;
  gap: 0.5rem;
  font-size: 0.875rem;
}

.slider > * { grid-column: auto }
.slider input { width: 100%; height: 1.6rem; min-height: 0; margin: 0 }
.slider.family { font-weight: 400 }
.slider.together { font-weight: 600 }
.reading { text-align: end; font-weight: 400; font-variant-numeric: tabular-nums; white-space: nowrap }
.reading.nudged { color: light-dark(#8a4b00, #ffd98a); font-weight: 600 }

.family-badge {
  display: inline-grid;
  place-items: center;
  width: 1.25rem;
  height: 1.25rem;
  border-radius: 50%;
  color: var(--night);
  font-size: 0.75rem;
  font-weight: 700;
}

.loom-figure { display: grid; grid-template-columns: 15.5rem 1fr; align-items: center; gap: 0.5rem; margin: 0 }
.loom-figure figcaption { color: var(--muted-foreground); font-size: 0.8125rem; line-height: 1.4 }
.loom { display: block; width: 100%; cursor: grab; touch-action: none; user-select: none }
.loom.dragging { cursor: grabbing }
.hoop { fill: var(--night); stroke: var(--brass); stroke-width: 2 }
.threads path { fill: none; stroke-width: 1 }
.threads text { fill: var(--night); font-size: 11px; font-weight: 700; text-anchor: middle; dominant-baseline: central }
.threads.lit path { stroke-width: 2.8 }
.threads.lit circle { stroke: var(--foreground); stroke-width: 2 }
.crossings { stroke: #fff; stroke-width: 3.6; stroke-linecap: round }
.meetings { stroke: #ffb020; stroke-width: 12; stroke-linecap: round }
.lit-crossing { stroke: #fff; stroke-width: 11; stroke-linecap: round }
.lit-tile { fill: #fff; fill-opacity: 0.45; stroke: #fff; stroke-width: 0.9; stroke-linejoin: round }
.overlay { fill: none; stroke-linecap: round; pointer-events: none }
.overlay .casing { stroke: var(--night); stroke-width: 1.7 }
.overlay .thread { stroke-width: 0.8 }

.controls [role="tablist"] { display: flex; margin: 0 1.25rem }
.controls [role="tab"] { flex: 1; justify-content: center }
.panel > * { flex: none; margin-block: 0 }
.hint { color: var(--muted-foreground); font-size: 0.8125rem; line-height: 1.4 }
.family-toggles { display: flex; gap: 0.15rem }
.family-toggles .family-badge { width: 1.75rem; height: 1.75rem; font-size: 0.875rem }
.family-toggles [aria-pressed="false"] .family-badge { opacity: 0.35; filter: grayscale(1); text-decoration: line-through }
.swatches { display: grid; grid-template-columns: repeat(3, 1fr); gap: 0.6rem }
.swatches button { display: grid; grid-template-columns: 1fr; gap: 0.25rem; font-size: 0.8125rem; text-align: center }
.swatches [aria-pressed="true"] { font-weight: 700 }
.swatches [aria-pressed="true"] .stripes { outline: 2px solid var(--primary); outline-offset: 2px }
.stripes { display: flex; height: 2rem; overflow: hidden; border: 1px solid var(--border); border-radius: 7px }
.stripes span { flex: 1 }
.key { display: grid; gap: 0.4rem; padding: 0; list-style: none }
.key li { display: flex; align-items: center; gap: 0.5rem; margin: 0; font-size: 0.875rem }
.key input { flex: none; width: 2.5rem; height: 2.1rem; cursor: pointer }
.key .amount { margin-inline-start: auto; color: var(--muted-foreground); white-space: nowrap }

.twirl-view { display: block; grid-row: 2; width: 100%; height: 100%; cursor: grab; touch-action: pan-y; overflow: visible; stroke-linecap: round }
.twirl-view .away { visibility: hidden }
.shade { fill: var(--night); stroke: #fff; stroke-opacity: 0.3; stroke-width: 0.3; stroke-linejoin: round }
.shaft { stroke: #c99a5b; stroke-width: 2.4 }
.grip { stroke: #8c3b22; stroke-width: 4.6 }
.spike { stroke: var(--brass); stroke-width: 2 }
.cord { stroke: var(--brass); stroke-width: 0.6 }
.rings { display: grid; grid-template-columns: 10rem 1fr; align-items: center; gap: 1rem; margin-inline: 0 }

.cutting-table { grid-row: 2; display: grid; grid-template: minmax(0, 1fr) / 6fr 5fr; gap: 1rem; padding: 3.25rem 1.5rem 1rem }
.wedge-map { width: 100%; height: 100% }
.wedge-map [role="button"] { cursor: pointer; outline: none }
.edge { fill: none; stroke: var(--night); stroke-width: 0.4; stroke-linejoin: round }
.wedge-map .alike .edge { stroke: #fff; stroke-width: 0.7 }
.wedge-map [aria-pressed="true"] .edge, .wedge-map :hover > g > .edge { stroke: #fff; stroke-width: 2.2 }
.wedge-map :focus-visible .edge { stroke: var(--brass); stroke-width: 3.5 }
.wedge-number { fill: currentColor; font-size: 9px; font-weight: 700; text-anchor: middle; dominant-baseline: central }
.template { display: flex; flex-direction: column; justify-content: center; gap: 0.5rem; min-width: 0; margin: 0 }
.template svg { width: 100%; min-height: 0 }
.template figcaption { color: inherit; font-weight: 600; text-align: center }
.paper { fill: #fff }
.join { fill: none; stroke: #a99fb8; vector-effect: non-scaling-stroke }
.sheet-name { fill: #554b63; stroke: #fff; stroke-width: 4; stroke-linejoin: round; paint-order: stroke; font-size: 13px }
.tracing .patchwork { stroke: #000; stroke-width: 0.35 }
.tracing.pale .patchwork { fill-opacity: 0.2 }
.tracing text { fill: #000; text-anchor: middle; dominant-baseline: central }
.stitching, .cutting { fill: none; stroke: #000; stroke-width: 0.7; stroke-linejoin: round }
.cutting { stroke-dasharray: 4 2.5 }
.segmented.wide { display: flex; width: 100% }
.segmented.wide button { flex: 1 }
.slider input[inputmode] { height: 2.1rem; text-align: end }
.actions { display: grid; grid-template-columns: 1fr 1fr; gap: 0.5rem }
.measurements { display: grid; grid-template-columns: repeat(3, 1fr); gap: 0.5rem }
.measurements div { display: block; padding: 0.5rem 0.65rem; border-radius: var(--radius); background: var(--muted) }
.measurements dt { color: var(--muted-foreground); font-size: 0.75rem }
.measurements dd { margin: 0; font-weight: 600; font-variant-numeric: tabular-nums }

/* On a phone the parasol stays in sight, above the controls. */
@media screen and (max-width: 52rem) and (orientation: portrait) {
  .studio { grid-template: "masthead" auto "stage" 44dvh "controls" minmax(0, 1fr) / minmax(0, 1fr) }
  .masthead { padding: 0.5rem 1rem }
  .masthead h1 { font-size: 1.2rem }
  .masthead p { display: none }
  .caption { display: grid; place-items: center; height: 2.25rem; padding: 0 0.5rem; font-size: 0.75rem; line-height: 1.2 }
  .toolbar { inset: 0.15rem 0.15rem auto auto; flex-direction: column; gap: 0 }
  .stage .zoomable-buttons { inset: 0.15rem auto auto 0.15rem; flex-direction: column }
  .notice { inset: auto 0 0; max-width: none }
  .notice p { padding: 0.15rem 0.5rem; min-height: 2.25rem; border-radius: 0; font-size: 0.75rem; text-align: center }
  .cutting-table { gap: 0.25rem; padding: 0.5rem 2.75rem 0 0.25rem }
  .template figcaption { font-size: 0.75rem }
  .panel { padding-inline: 1rem }
  .loom-figure { grid-template-columns: minmax(0, 13rem) minmax(5rem, 1fr) }
  .choice { flex-wrap: wrap }
  .slider input { height: 2.25rem }
}

/* On paper. These sizes fit within the margins of both A4 and US Letter. */
@page { size: portrait; margin: 10mm }
.printout { display: none }

@media print {
  :root, body { background: #fff }
  .studio, .toasts { display: none }
  .printout { display: block; width: 186mm; margin: 0 auto; color: #000; background: none; print-color-adjust: exact }
}

.guide h1 { margin: 0; font-size: 20pt }
.guide p, .guide li { margin: 0; font-size: 10pt }
.guide svg { display: block; width: 145mm; margin: 3mm auto }
.guide .key { margin: 0 0 5mm; gap: 1mm }
.guide .chip { width: 9mm; height: 5mm; padding: 0; border: 0.2mm solid #000; border-radius: 1mm }
.sheet { break-before: page; break-inside: avoid }
.sheet header { display: flex; align-items: center; justify-content: space-between; gap: 4mm; height: 12mm }
.sheet h2 { margin: 0; font: 600 10pt/1.2 var(--font-sans); letter-spacing: 0 }
.sheet svg { display: block; max-width: none; outline: 0.25mm solid #888 }
.ruler { flex: none; box-sizing: border-box; width: 50mm; border: solid #000; border-width: 0 0.3mm 0.3mm; font-size: 8pt; text-align: center }
