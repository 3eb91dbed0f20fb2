/* The stage fills the window, beside a column that scrolls by itself. */
.studio {
  display: grid;
  grid-template:
    "stage masthead" auto "stage controls" minmax(0, 1fr) / minmax(0, 1fr) min(25rem, 60%);
  height: 100dvh;
}

.masthead { grid-area: masthead; padding: 1rem 1.25rem 0.5rem }
.masthead h1 { margin: 0; font-size: 1.45rem; line-height: 1.2 }
.masthead p { margin: 0.15rem 0 0; color: var(--muted-foreground); font-size: 0.875rem }

.stage {
  grid-area: stage;
  display: grid;
  grid-template: auto minmax(7.5rem, 1fr) auto auto / minmax(0, 1fr);
  min-height: min-content;
  color: #f6eefe;
  background: radial-gradient(circle at 50% 45%, #46296b, var(--night) 75%);
  position: relative;
  overflow: hidden;
}

/* The caption and the notice each have a row. The picture takes what's left, down to the least that
   holds its buttons, and after that the page scrolls. */
.zoomer, .twirl-view, .cutting-table { contain: size }

.caption {
  grid-row: 3;
  margin: 0;
  padding: 0 1rem 0.25rem;
  text-align: center;
  font-size: 0.875rem;
}

/* It keeps room for one line, so that the parasol doesn't jump as nudges come and go. */
.notice { grid-row: 4; min-height: 1.5rem }

.notice p {
  margin: 0;
  padding: 0.25rem 0.5rem;
  color: #3b2800;
  background: #ffe9b0;
  font-size: 0.8125rem;
  line-height: 1rem;
  text-align: center;
}

/* The parasol is round, so the stage's buttons go in its corners. */
.toolbar {
  position: absolute;
  inset: 0.75rem 0.75rem auto auto;
  z-index: 1;
  display: flex;
  gap: 0.25rem;
  border-radius: var(--radius);
  background: #1a1030c0;
}

/* The column of controls. */
.controls { grid-area: controls; display: grid; grid-template-rows: auto minmax(0, 1fr) }

.panel {
  display: flex;
  flex-direction: column;
  gap: 0.9rem;
  padding: 1rem 1.25rem;
  overflow-y: auto;
}

.panel h2 { margin: 0; font: 600 0.875rem var(--font-sans); letter-spacing: 0 }
.controls [role="tablist"] { display: flex; margin: 0 1.25rem }
.controls [role="tab"] { flex: 1; justify-content: center }
.panel > * { flex: none; margin-block: 0 }
