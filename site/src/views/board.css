#board { --handle: 2.25rem; --edge: 0.75rem }

/* The axis, the strips and the runway share these columns, so that their times line up. */
#board :global(.board-row) {
  display: grid;
  grid-template: "who ready delay time when" / 6.75rem 2.5rem 3rem minmax(0, 1fr) 5.25rem;
  align-items: center;
  gap: 0 0.5rem;
}

#board :global(.board-row > :first-child) { grid-area: who }
#board :global(.board-row > .ready) { grid-area: ready; text-align: end }
#board :global(.board-row > .delay) { grid-area: delay }
#board :global(.board-row > :is(.lane, .axis, .runway-bar)) { grid-area: time; margin-inline: 1rem 1.5rem }
#board :global(.board-row > .when) { grid-area: when; text-align: end }

.ruler { padding: 0.4rem var(--edge) 0.4rem var(--handle) }
.ruler > small { color: var(--night-muted) }
.delay-limit { font-size: 0.85rem }

#board :global(.strips) { gap: 3px }
#board :global(.sortable-row) { gap: 0; padding: 0 var(--edge) 0 0 }

#board :global(.sortable-handle) {
  flex: none;
  box-sizing: border-box;
  width: var(--handle);
  min-width: 0;
  margin: 0;
  padding-inline: calc((var(--handle) - 12px) / 2);
}

/* With so much beside it, this axis runs out of room for its labels before the others do. */
@media (max-width: 48rem) {
  #board :global(.axis span:nth-child(even)) { display: none }
}

/* A long name would leave no room for the lane, so that gets a line of its own. */
@media (max-width: 44rem) {
  #board { --handle: 1.6rem; --edge: 0.4rem }
  #board :global(.board-row) { grid-template: "who who who when" "ready delay time time" / 2.1rem 2.4rem minmax(0, 1fr) auto; column-gap: 0.25rem; font-size: 0.8rem }
  #board :global(.board-row > .ready) { text-align: start }
  #board :global(.board-row > :is(.lane, .axis, .runway-bar)) { margin-inline: 0.8rem 1.7rem }
  #board :global(.board-row small) { font-size: 0.7rem }
}
