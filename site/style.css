@import "stet/look";

@palette { color: #2563c9; gray: cool }

:root {
  --font-serif: "Iowan Old Style", Charter, Georgia, "Liberation Serif", serif;
  --font-sans: -apple-system, "Segoe UI", Roboto, "Helvetica Neue", Arial, sans-serif;
  --font-heading: var(--font-serif);
  --paper: light-dark(#f8f5ee, #070d18);

  /* Figures are dark like a radar scope, in either theme and in high contrast, so their colors needn't change. */
  --night: #0e1a2f;
  --night-raised: #172742;
  --night-line: #2a3d5e;
  --night-text: #edf2fb;
  --night-muted: #a0b0ca;
  --wake: #ffbe4d;
  --runway: #5d79a8;
  --sooner: #5fe0a8;
  --later: #ff8f7d;
}

html { scroll-behavior: smooth; scroll-padding: 1rem }

/* Notices stay at the top of the window, so whatever is scrolled to has to stop below them. These
   clear one, two and three of the longest on a phone that's 390 pixels wide, where they take about
   8, 11 and 15.5 rem. The steps are uneven because notice.css makes several of them smaller. */
html:has(.notice) { scroll-padding-top: 9rem }
html:has(.notice:nth-child(2)) { scroll-padding-top: 12rem }
html:has(.notice:nth-child(3)) { scroll-padding-top: 17rem }

html, body { background: var(--paper) }

.weight-light { --weight: #f5f1dc; --span: 0.55 }
.weight-medium { --weight: #6cc9ff; --span: 0.74 }
.weight-heavy { --weight: #a99cff; --span: 0.88 }
.weight-super { --weight: #f58ad8; --span: 1 }

.sooner { color: var(--sooner) }
.later { color: var(--later) }
.same { color: var(--night-muted) }

main {
  max-width: 70rem;
  margin-inline: auto;
  padding: 0 1rem 4rem;
}

main > section { margin-top: 4.5rem }

/* The essay's words keep to a narrow column, and its figures spread out past them. */
main > section > :is(h2, p) {
  max-width: 41rem;
  margin: 1rem auto;
  font-family: var(--font-serif);
}

main > section > h2 { font-size: clamp(1.7rem, 4vw, 2.3rem); line-height: 1.15 }
main > section > p { font-size: 1.22rem; line-height: 1.55 }
main > section > .small-print { color: var(--muted-foreground); font: 0.9rem / 1.5 var(--font-sans) }

.scope {
  /* The look and Stet's parts take their colors from these. */
  --background: var(--night);
  --card: var(--night-raised);
  --muted: var(--night-raised);
  --secondary: var(--night-raised);
  --accent: var(--night-line);
  --border: var(--night-line);
  --muted-foreground: var(--night-muted);

  display: grid;
  grid-template-columns: minmax(0, 1fr);
  gap: 1rem;
  margin: 2rem 0;
  padding: 1.5rem;
  border: 1px solid var(--night-line);
  border-radius: 1rem;
  background: var(--night);
  color: var(--night-text);
  font-variant-numeric: tabular-nums;
  print-color-adjust: exact;
  forced-color-adjust: none;
}

.scope:focus { outline: none }
.scope h3 { margin: 0; font: 600 1.1rem var(--font-sans) }
.scope p { margin: 0 }
.scope hgroup p { color: var(--night-muted) }
.scope hgroup b { color: var(--night-text) }
.scope figcaption { margin: 0; color: var(--night-muted); font-size: 0.85rem }

.scope button[aria-pressed="true"]:not(.plain, .sortable-handle) { background: var(--night-text); color: var(--night) }

.scope .sortable-row { border: 0; background: var(--night-raised); color: inherit }
.scope .sortable-row:is(:hover, .lifted) { background: #1f3456 }
.scope .sortable-row.lifted { box-shadow: 0 0 0 2px var(--night-muted), 0 0.5rem 1.5rem #000a }

.scope :is(table, thead, tr, th, td) { background: var(--night) }

.toolbar { display: flex; flex-wrap: wrap; align-items: center; gap: 0.5rem }
.toolbar > :is(hgroup, p) { flex: 1 1 20rem }

.keys { display: flex; flex-wrap: wrap; gap: 0.3rem 1.25rem }
.key { display: inline-flex; align-items: center; gap: 0.4rem }
.key > i { width: 1.5rem; height: 0.7rem }

/* A runway from above, with its threshold bars at the right and a line down its middle. */
.tarmac {
  border-block: 2px dotted #ffeebb;
  background:
    repeating-linear-gradient(#39445a 0 2px, #dde4f0 2px 4px) right 3px center / 12% 80% no-repeat,
    repeating-linear-gradient(90deg, #dde4f0 0 12px, transparent 12px 22px) left / 80% 2px no-repeat,
    #39445a;
}

/* The two vortices behind an aircraft, fading as they age. */
.trail::before {
  content: "";
  position: absolute;
  inset: 0;
  background: linear-gradient(90deg, currentColor, color-mix(in srgb, currentColor 45%, transparent));
  mask: url(./wake.svg) 0 0 / auto 100% repeat-x;
}

@media (max-width: 44rem) {
  .scope { margin-inline: -1rem; padding: 1rem 0.75rem; border-inline: 0; border-radius: 0 }
}

/* Here the look rings every button, which hides the chosen one's ring, and may letter that in black. */
@media (forced-colors: active) {
  .scope button.plain { border: 0; color: inherit }
}

@media (prefers-reduced-motion: reduce) {
  html { scroll-behavior: auto }
  *, ::before, ::after { animation: none !important; transition: none !important }
}
