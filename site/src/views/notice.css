/* They stay in view, since a link may open the page at a figure far down it. */
.notices { position: sticky; top: 0; z-index: 10; display: grid; gap: 0.25rem; padding: 0.5rem; background: var(--paper) }

.notice { width: 100%; max-width: 43rem; margin: 0 auto; font-size: 1rem }
bdi { overflow-wrap: anywhere }

@media (max-width: 44rem) {
  .notice:not(:only-child) { padding: 0.3rem 0.6rem; font-size: 0.85rem }
}
