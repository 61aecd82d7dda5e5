.limit { padding-bottom: 1rem; border-bottom: 1px solid var(--night-line) }
.limit h3 { font-size: clamp(1.1rem, 3vw, 1.5rem) }

.limits { display: flex; flex: 0 1 26rem; gap: 0.25rem }
.limits button { flex: 1; min-width: 0; height: 2.75rem; padding: 0; font-size: 1.1rem }

#challenge :global(.cards) { display: grid; grid-template-columns: repeat(8, minmax(0, 1fr)); gap: 0.4rem }
#challenge :global(.sortable-row) { display: grid; grid-template-columns: minmax(0, 1fr); padding: 0 }
#challenge :global(.sortable-row > *) { grid-area: 1 / 1 }
#challenge :global(.sortable-handle) { z-index: 1; place-self: start end; margin: 0 }

/* A dragged card is given the height that it was lifted with, but its words may since have wrapped. */
#challenge :global(.lifted) { min-height: fit-content }

.flight {
  --plane-size: 3.25rem;
  display: grid;
  justify-items: center;
  height: 100%;
  padding: 0.3rem 0 0.6rem;
  border-radius: inherit;
  text-align: center;
}

.place { justify-self: start; margin: 0 0.6rem -0.25rem; color: var(--night-muted) }
.flight b { overflow-wrap: anywhere }
.weight { color: var(--weight); font-size: 0.8rem }
.flight small { color: var(--night-muted) }
.too-far { background: #ff8f7d1a; box-shadow: inset 0 0 0 2px var(--later) }
.too-far small { color: var(--later) }

.verdict { font-size: 1.05rem }

@media (max-width: 52rem) {
  #challenge :global(.cards) { grid-template-columns: repeat(4, minmax(0, 1fr)) }
  .flight { --plane-size: 2.6rem }
  .flight :is(small, .weight) { font-size: 0.7rem }
}

@media (max-width: 44rem) {
  .flight b { font-size: 0.8rem }
}
