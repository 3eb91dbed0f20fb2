/* Rows that several steps use. */
.choice { display: flex; align-items: center; justify-content: space-between; gap: 0.5rem }
.choice .segmented button { min-width: 2.4rem }
.sliders { display: grid; gap: 0.15rem }

.slider {
  display: grid;
  grid-template-columns: 5.75rem minmax(0, 1fr) 3.5rem;
  align-items: center;
  gap: 0.5rem;
  font-size: 0.875rem;
}

.slider > * { grid-column: auto }
.slider .track { display: contents }
.slider input { width: 100%; height: 1.6rem; min-height: 0; margin: 0 }
.slider.family { font-weight: 400 }
.slider.together { font-weight: 600 }

.reading {
  text-align: end;
  font-weight: 400;
  font-variant-numeric: tabular-nums;
  white-space: nowrap;
}

.reading.nudged { color: light-dark(#8a4b00, #ffd98a); font-weight: 600 }

.family-badge {
  display: inline-grid;
  place-items: center;
  width: 1.25rem;
  height: 1.25rem;
  border-radius: 50%;
  color: var(--night);
  font-size: 0.75rem;
  font-weight: 700;
}

.hint { color: var(--muted-foreground); font-size: 0.8125rem; line-height: 1.4 }
.segmented.wide { display: flex; width: 100% }
.segmented.wide button { flex: 1 }
.slider input[inputmode] { height: 2.1rem; text-align: end }

/* A refusal has its room already, or a button would move away in the middle of the click that
   leaves the field. */
.panel > .entry { margin-bottom: -0.9rem }
.refusal { min-height: 1lh; margin: 0; font-size: 0.8125rem; line-height: 1.4; text-align: end }

/* Patterns to start from. */
.starters { display: grid; grid-template-columns: repeat(6, minmax(0, 1fr)); gap: 0.5rem }

.starters button {
  display: grid;
  grid-template-columns: 1fr;
  gap: 0.2rem;
  font-size: 0.75rem;
  text-align: center;
}

.starters svg { width: 100%; height: auto; border-radius: 50%; transition: rotate 0.8s }
.starters button:hover svg { rotate: 72deg }
.starters [aria-pressed="true"] { font-weight: 700 }
.starters [aria-pressed="true"] svg { outline: 2px solid var(--primary); outline-offset: 1px }

/* Earlier designs. */
.earlier ul { margin: 0.25rem 0 0; padding: 0; list-style: none }
.earlier li { display: flex; align-items: center; gap: 0.5rem; margin: 0; padding-block: 0.125rem }

.earlier .pick {
  display: flex;
  flex: 1;
  align-items: center;
  justify-content: start;
  gap: 0.75rem;
  padding: 0.25rem;
  border-radius: var(--radius);
  font-size: 0.875rem;
}

.earlier .pick:hover { background: var(--muted) }
.earlier .pick svg { flex: none; width: 3rem; height: 3rem; border-radius: 50% }

/* Colors. */
.family-toggles { display: flex; gap: 0.15rem }
.family-toggles .family-badge { width: 1.75rem; height: 1.75rem; font-size: 0.875rem }

.family-toggles [aria-pressed="false"] .family-badge {
  opacity: 0.35;
  filter: grayscale(1);
  text-decoration: line-through;
}

.swatches { display: grid; grid-template-columns: repeat(3, 1fr); gap: 0.6rem }

.swatches button {
  display: grid;
  grid-template-columns: 1fr;
  gap: 0.25rem;
  font-size: 0.8125rem;
  text-align: center;
}

.swatches [aria-pressed="true"] { font-weight: 700 }
.swatches [aria-pressed="true"] .stripes { outline: 2px solid var(--primary); outline-offset: 2px }

.stripes {
  display: flex;
  height: 2rem;
  overflow: hidden;
  border: 1px solid var(--border);
  border-radius: 7px;
}

.stripes span { flex: 1 }
.key { display: grid; gap: 0.4rem; padding: 0; list-style: none }
.key li { display: flex; align-items: center; gap: 0.5rem; margin: 0; font-size: 0.875rem }
.key input { flex: none; width: 2.5rem; height: 2.1rem; cursor: pointer }
.key .amount { margin-inline-start: auto; color: var(--muted-foreground); white-space: nowrap }

/* Printing. */
.actions { display: flex; flex-wrap: wrap; gap: 0.5rem }
.actions button { flex: 1 }
.measurements { display: grid; grid-template-columns: repeat(2, 1fr); gap: 0.5rem }

.measurements div {
  display: block;
  padding: 0.5rem 0.65rem;
  border-radius: var(--radius);
  background: var(--muted);
}

.measurements dt { color: var(--muted-foreground); font-size: 0.75rem }
.measurements dd { margin: 0; font-weight: 600; font-variant-numeric: tabular-nums }
