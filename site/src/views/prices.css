i { background: currentColor }

.chart { display: grid; grid-template: auto auto auto / repeat(8, minmax(0, 1fr)) }

/* Each column shares the chart's rows, so that all the bars start from the same line. */
.chart button {
  display: grid;
  grid-row: span 3;
  grid-template: subgrid / minmax(0, 1fr);
  align-items: stretch;
  gap: 0;
  min-width: 0;
  padding: 0.6rem 0;
  border-radius: 0.5rem;
}

.chart button:is(:hover, [aria-pressed="true"]) { background: var(--night-raised) }
.chart button[aria-pressed="true"] { box-shadow: inset 0 0 0 2px var(--night-muted) }

.half { display: flex; flex-direction: column; align-items: center; gap: 0.2rem }
.half.sooner { flex-direction: column-reverse }
.half i { width: 55%; border-radius: 3px; transition: height 0.4s }

.limit { display: grid; padding-block: 0.4rem; line-height: 1.15; text-align: center }
.limit b { font-size: 1.1rem }
.limit small { color: var(--night-muted); font-size: 0.72rem }

.reading { font-size: 1.05rem }

@media (max-width: 30rem) {
  .half b { font-size: 0.75rem }
}
