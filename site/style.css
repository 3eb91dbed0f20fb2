@import "stet/look";

@palette { color: #c2186b; gray: warm }

:root {
  --font-heading: "Iowan Old Style", "Palatino Linotype", Palatino, Georgia, serif;
  --radius: 10px;
  --night: #1a1030;
  --brass: #f3d38a;
}

/* The stage fills the window, beside a column that scrolls by itself. */
.studio {
  display: grid;
  grid-template: "stage masthead" auto "stage controls" minmax(0, 1fr) / minmax(0, 1fr) 25rem;
  height: 100dvh;
}

.masthead { grid-area: masthead; padding: 1rem 1.25rem 0.5rem }
.masthead h1 { margin: 0; font-size: 1.45rem; line-height: 1.2 }
.masthead p { margin: 0.15rem 0 0; color: var(--muted-foreground); font-size: 0.875rem }

.stage {
  grid-area: stage;
  display: grid;
  grid-template: auto minmax(0, 1fr) auto / minmax(0, 1fr);
  color: #f6eefe;
  background: radial-gradient(circle at 50% 45%, #46296b, var(--night) 75%);
}

.top-view { display: block; grid-row: 2; width: 100%; height: 100% }
.patchwork { stroke: var(--night); stroke-width: 0.045; stroke-linejoin: round }
.ribs { fill: none; stroke: #fff; stroke-opacity: 0.4; stroke-width: 0.25 }
.hem { fill: none; stroke: var(--brass); stroke-width: 1; stroke-linejoin: round }
.brass { fill: var(--brass); stroke: #8a6420; stroke-width: 0.3 }
