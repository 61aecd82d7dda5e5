.name-tags { display: grid; grid-template: "lines" "names" / minmax(0, 1fr); align-items: start }
.above { grid-template-areas: "names" "lines"; align-items: end }

svg { grid-area: lines; width: 100%; overflow: visible }
.above svg { scale: 1 -1 }

path {
  fill: none;
  stroke: var(--night-muted);
  vector-effect: non-scaling-stroke;
  transition: d var(--slide, 0s);
}

/* All the names share one cell, which is as tall as the longest when they're turned. */
small {
  grid-area: names;
  position: relative;
  justify-self: start;
  translate: -50%;
  font-size: 0.8rem;
  white-space: nowrap;
  transition: left var(--slide, 0s);
}

.gone { visibility: hidden }

@media (max-width: 58rem) {
  small { padding-inline: 0.15rem; line-height: 1; writing-mode: vertical-rl }
}
