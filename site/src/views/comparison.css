#comparison { --plane-size: 2.4rem; --slide: 0.4s; padding: 1rem 1.5rem; border-block: 1px solid var(--night-line) }

h4 { margin: 0.25rem -1.5rem; font: 600 0.9rem var(--font-sans) }

.touchdowns { position: relative; height: var(--plane-size) }
.aircraft { position: absolute; translate: -50%; transition: left 0.4s }

.threads { display: block; width: 100%; height: 6rem; overflow: visible }

.threads path {
  fill: none;
  stroke: currentColor;
  stroke-width: 2;
  vector-effect: non-scaling-stroke;
  transition: d 0.4s, color 0.4s;
}

.threads .later { stroke-width: 3; stroke-dasharray: 6 3 }

/* This lies on the runway, in the room that the best order has freed. */
.saved {
  container-type: inline-size;
  position: absolute;
  bottom: 100%;
  height: 1.1rem;
  background: #5fe0a826;
  font-size: 0.8rem;
  line-height: 1.1rem;
  text-align: center;
  white-space: nowrap;
  transition: left 0.4s, width 0.4s;
}

@container (width < 4.4rem) {
  .saved b { display: none }
}

@media (max-width: 58rem) {
  #comparison { --plane-size: 1.6rem; padding-inline: 0.9rem }
  h4 { margin-inline: -0.9rem }
}
