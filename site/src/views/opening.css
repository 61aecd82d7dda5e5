header {
  display: block;
  overflow: hidden;
  padding: clamp(2.5rem, 6vw, 4.5rem) 0 2.5rem;
  background: linear-gradient(#070f1f, #12274b 70%, #2b3e6b);
  color: var(--night-text);
  print-color-adjust: exact;
  forced-color-adjust: none;
}

hgroup { max-width: 43rem; margin-inline: auto; padding-inline: 1rem }
h1 { margin: 0; font-size: clamp(2.6rem, 9vw, 5rem); line-height: 1 }
p { margin-top: 1rem; color: #c5d2e8; font: clamp(1.15rem, 3vw, 1.45rem) / 1.4 var(--font-serif) }

button { height: 2.6rem; padding-inline: 1.1rem; border: 0; background: var(--wake); color: var(--night); font: 600 1rem var(--font-sans) }
button:hover { background: #ffd488 }

.approach { --plane-size: clamp(3.2rem, 9vw, 8rem); display: flex; align-items: center; margin-top: 1.5rem }
.tarmac { flex: 3; height: calc(var(--plane-size) * 0.4); margin-right: 2vw }
.trail { position: relative; flex: 2; height: calc(var(--plane-size) * 0.32); color: var(--wake) }
.trail.long { flex: 5; height: calc(var(--plane-size) * 0.45) }

.approach > :global(:not(.tarmac)) { animation: fly-in 3s cubic-bezier(0.1, 0.6, 0.3, 1) }

@keyframes fly-in {
  from { translate: 30vw }
}
