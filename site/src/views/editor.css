#editor {
  display: grid;
  gap: 0.4rem;
  max-width: none;
  padding-block: 1rem;
  border-block: 1px solid var(--night-line);
}

#editor > * { max-width: 34rem; margin: 0 }
#editor > p { margin-bottom: 0.4rem; color: var(--night-muted) }
#editor > .toolbar { margin-top: 0.6rem }

.fields { display: grid; grid-template-columns: 1rem minmax(0, 7fr) minmax(0, 6fr) minmax(0, 4fr); align-items: center; gap: 0.2rem 0.4rem }
.fields > span { color: var(--night-muted) }
.fields > :is(input, select) { width: 100%; min-width: 0 }
.fields > [aria-invalid="true"] { border-color: var(--later) }
.field-error { grid-column: 2 / -1; margin: 0; color: var(--later) }

/* This leaves room for the widest name, even on a small phone. */
@media (max-width: 44rem) {
  .fields { grid-template-columns: 0.7rem minmax(0, 1fr) 5.9rem 3.5rem; column-gap: 0.25rem }
  .fields > input { padding-inline: 0.3rem }
  .fields > select { padding-inline: 0.3rem 1.7rem }
}

/* Here the look switches to the browser's own arrow, but a figure keeps the look's too. */
@media (forced-colors: active) {
  .fields > select { appearance: none }
}
