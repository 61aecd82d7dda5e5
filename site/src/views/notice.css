/* It stays in view, since a link may open the page at a figure far down it. */
.notice { position: sticky; top: 0; z-index: 10; padding: 0.5rem; background: var(--paper) }

p { max-width: 43rem; margin: 0 auto; font-size: 1rem }
bdi { overflow-wrap: anywhere }
