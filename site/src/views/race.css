.controls { display: flex; align-items: center; gap: 1rem }
.controls button { flex: 0 0 6rem }
.controls input { flex: 1; min-width: 0; max-width: none }
.controls b { flex: 0 0 5ch; font-size: 1.6rem; text-align: end }

.lane p { display: flex; justify-content: space-between; margin-bottom: 0.3rem }

.sky {
  --plane-size: 2.75rem;
  display: grid;
  grid-template: var(--plane-size) auto / 9% minmax(0, 1fr);
  align-items: center;
  padding: 0.4rem 0.75rem 0.4rem 0;
  isolation: isolate;
  overflow: clip;
  border-radius: 0.5rem;
  background: var(--night-raised);
}

/* A wake ends at touchdown, so the runway covers the trails but not the aircraft. */
.tarmac { z-index: 1; height: 1.9rem }

.line { position: relative }
.line > span { position: absolute }
.trail { height: 1rem; translate: 0 -50%; color: var(--wake) }
.aircraft { z-index: 2; translate: -50% -50% }
.names { grid-column: 2 }

@media (max-width: 52rem) {
  .sky { --plane-size: 1.6rem }
  .tarmac { height: 1.3rem }
  .trail { height: 0.6rem }
}
