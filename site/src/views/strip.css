.strip { flex: 1; min-width: 0 }

.who, .when { display: grid; line-height: 1.2; white-space: nowrap }
.who small { color: var(--weight) }
.when { justify-items: end }
.ready { color: var(--night-muted) }

.delay {
  min-width: 0;
  min-height: 0;
  height: 1.75rem;
  padding: 0;
  background: var(--night-line);
  font-size: 0.8rem;
  touch-action: manipulation;
}

.delay:hover:not([aria-disabled="true"]) { background: #3b5480 }

.lane { position: relative; height: 2.6rem }

.lane > span {
  position: absolute;
  top: 50%;
  translate: 0 -50%;
  transition: left 0.4s, width 0.4s;
  transition-delay: inherit;
}

.lane > .aircraft { translate: -50% -50%; filter: drop-shadow(0 0 3px var(--night)) }

.key > i { position: relative }
.key > .waiting { margin-left: 0.35rem }

.waiting {
  height: 0.7rem;
  background: repeating-linear-gradient(90deg, var(--night-muted) 0 2px, transparent 2px 6px) center / 100% 1px no-repeat;
}

.waiting::before {
  content: "";
  position: absolute;
  left: -0.35rem;
  box-sizing: border-box;
  width: 0.7rem;
  height: 0.7rem;
  border: 2px solid var(--night-muted);
  border-radius: 50%;
  background: var(--night-raised);
}

.gap { height: 3px; background: var(--runway) }
.gap.trail { height: 1rem; background: none; color: var(--wake) }

.gap small {
  position: absolute;
  left: calc(100% + 0.35rem);
  color: var(--wake);
  font-size: 0.75rem;
  line-height: 1rem;
}

@media (max-width: 44rem) {
  .who, .when { display: flex; align-items: baseline; gap: 0.35rem; padding-top: 0.3rem }
  .lane { --plane-size: 1.7rem; height: 1.8rem }
  .delay { height: 1.5rem; font-size: 0.7rem }
  .gap small { margin-left: 0.1rem }
}
