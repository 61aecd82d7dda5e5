.axis { position: relative; height: 1.1rem; color: var(--night-muted); font-size: 0.75rem }
.axis span { position: absolute; translate: -50%; transition: left 0.4s }

.runway-bar { position: relative; height: 1.1rem }
.runway-bar > * { position: absolute; inset-block: 0; transition: left 0.4s, width 0.4s }
.runway-bar .finish { inset-block: -0.25rem; width: 2px; background: var(--night-text) }

.use-landing { background: var(--runway); box-shadow: inset 2px 0 var(--night-text) }
.use-wake { background: repeating-linear-gradient(120deg, var(--wake) 0 4px, #b97f22 4px 7px) }
.use-idle { background: var(--night-line) }

@media (forced-colors: active) {
  .use-idle { box-shadow: inset 0 0 0 1px var(--night-muted) }
}

@media (max-width: 44rem) {
  .axis span:nth-child(even) { display: none }
}
