#board { --handle: 2.25rem; --edge: 0.75rem }

/* The axis, the strips and the runway share these columns, so that their times line up. */
#board :global(.board-row) {
  display: grid;
  grid-template-columns: 4.2rem minmax(0, 1fr) 5rem;
  align-items: center;
  gap: 1.25rem;
}

.ruler { padding: 0.4rem var(--edge) 0.4rem var(--handle) }
.ruler > small { color: var(--night-muted) }
.ruler > small:last-child { text-align: end }

#board :global(.strips) { gap: 3px }
#board :global(.sortable-row) { gap: 0; padding: 0 var(--edge) 0 0 }

#board :global(.sortable-handle) {
  flex: none;
  box-sizing: border-box;
  width: var(--handle);
  min-width: 0;
  margin: 0;
  padding-inline: calc((var(--handle) - 12px) / 2);
}

@media (max-width: 44rem) {
  #board { --handle: 1.6rem; --edge: 0.4rem }
  #board :global(.board-row) { grid-template-columns: 3.7rem minmax(0, 1fr) 3.8rem; gap: 0.5rem; font-size: 0.8rem }
  #board :global(.board-row small) { font-size: 0.7rem }
}
