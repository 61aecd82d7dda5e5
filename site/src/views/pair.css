#pair { grid-template-columns: minmax(0, 1fr) 23rem; gap: 2.5rem }

.example, .gaps { display: grid; grid-template-columns: minmax(0, 1fr); align-content: space-between; gap: 0.75rem }
.example p { min-height: 2lh; align-content: center; font-size: 1.05rem }

.picture {
  --plane-size: 7.5rem;
  position: relative;
  height: calc(var(--plane-size) + 6.5rem);
  margin: 0 calc(var(--plane-size) / 2) 0.75rem;
}

.picture > span { position: absolute; transition: left 0.5s, width 0.5s, height 0.5s }
.aircraft { top: 50%; translate: -50% -50% }
.aircraft b { position: absolute; inset: auto 0 105%; text-align: center }

.trail {
  top: 50%;
  height: calc(var(--plane-size) * (var(--span) - 0.45));
  translate: 0 -50%;
  color: var(--wake);
  mask: linear-gradient(270deg, transparent calc(var(--plane-size) / 4), #000 var(--plane-size));
}

.ruler {
  bottom: 0;
  border-bottom: 1px solid var(--night-muted);
  font-size: 1.6rem;
  font-weight: 600;
  text-align: center;
}

.ruler::after {
  content: "";
  position: absolute;
  inset: auto 0 -0.35rem;
  height: 0.7rem;
  border-inline: 1px solid var(--night-muted);
}

#pair :global(:is(th, td)) { width: 20%; min-width: 0; padding: 0.25rem; text-align: center }
#pair :global(:is(th, td):first-child) { padding-left: 0.6rem; text-align: start }

.leader { color: var(--weight) }
.cell { display: block; width: 100%; padding: 0.45rem 0; border-radius: 0.35rem; text-align: center }
.cell:hover { box-shadow: inset 0 0 0 1px var(--night-muted) }
.cell[aria-pressed="true"] { box-shadow: inset 0 0 0 2px var(--night-text); font-weight: 700 }

@media (max-width: 62rem) {
  #pair { grid-template-columns: minmax(0, 1fr); gap: 1.5rem }
  .picture { --plane-size: min(7.5rem, 18vw) }
}

@media (max-width: 22rem) {
  #pair :global(:is(th, td)) { padding-inline: 0.1rem; font-size: 0.8rem }
}
