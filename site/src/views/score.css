.score { display: grid; grid-template-columns: repeat(5, 1fr); gap: 0.75rem; margin: 0 }
.score > div { display: block; padding-left: 0.75rem; border-left: 2px solid var(--night-line) }

dt { color: var(--night-muted); white-space: nowrap }
dd { margin: 0 }
.figure { font-size: 2rem; font-weight: 600; line-height: 1.15 }

/* On a phone, the three figures that add up share the first row. */
@media (max-width: 44rem) {
  .score { grid-template-columns: repeat(3, 1fr); gap: 0.5rem 0.25rem; font-size: 0.72rem }
  .score > div { padding-left: 0.35rem }
  dt { font-size: inherit }
  .figure { font-size: 1.35rem }
}
