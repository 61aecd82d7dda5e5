.plane {
  display: block;
  flex: none;
  width: var(--plane-size, 2.4rem);
  max-width: none;
  height: var(--plane-size, 2.4rem);
  scale: var(--span);
  fill: var(--weight);
  stroke: var(--weight);
  stroke-linejoin: round;
}
