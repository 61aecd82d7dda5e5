/* The axis, the strips and the runway share these columns, so that their times line up. */
#board :global(.board-row) {
  display: grid;
  grid-template-columns: 4.2rem minmax(0, 1fr) 4.6rem;
  align-items: center;
  gap: 1.25rem;
}

.ruler { padding: 0.5rem 0.75rem }
.ruler > small { color: var(--night-muted) }
.ruler > small:last-child { text-align: end }

#board :global(.strips) { display: grid; gap: 3px; margin: 0; padding: 0 }

#board :global(.strips > li) {
  display: flex;
  padding: 0 0.75rem;
  border-radius: 0.4rem;
  background: var(--night-raised);
}

@media (max-width: 44rem) {
  #board :global(.board-row) { grid-template-columns: 3.9rem minmax(0, 1fr) 4.2rem; gap: 0.5rem }
}
