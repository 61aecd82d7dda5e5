.outcomes :global(td) { height: 2.2rem; padding-block: 0 }
.outcomes :global(th:first-child) { text-align: start }
.outcomes :global(th:last-child) { width: 55% }

.who { --plane-size: 1.75rem; display: flex; align-items: center; gap: 0.5rem }

.change { display: grid; grid-template-columns: 1fr 6rem; align-items: center; gap: 1rem }

.bar {
  position: relative;
  height: 2.2rem;
  margin-left: 2rem;
  background: linear-gradient(var(--night-muted) 0 0) center / 1px 100% no-repeat;
}

.bar i { position: absolute; inset-block: 0.65rem; background: currentColor; transition: width 0.4s }
.sooner i { right: 50%; border-radius: 3px 0 0 3px }
.later i { left: 50%; border-radius: 0 3px 3px 0 }

@media (max-width: 44rem) {
  .outcomes :global(:is(th, td)) { padding-inline: 0.2rem; font-size: 0.75rem }
  .outcomes :global(:is(td, td *, th, th *)) { white-space: normal }
  .outcomes .was { display: inline-block; white-space: pre }
  .outcomes :global(:is(th, td):first-child) { padding-left: 0 }
  .outcomes :global(:is(th, td):last-child) { padding-right: 0 }
  .outcomes :global(th:last-child) { width: auto }
  .who { --plane-size: 1.25rem; gap: 0.2rem }
  .change { display: block }
  .bar { display: none }
}
