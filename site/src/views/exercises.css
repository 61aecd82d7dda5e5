.exercises {
  display: grid;
  grid-template-columns: repeat(auto-fit, minmax(min(100%, 22rem), 1fr));
  gap: 1rem;
  max-width: 54rem;
  margin: 2rem auto;
}

.exercises article { display: flex; flex-direction: column; gap: 0.75rem; margin: 0 }
.exercises p { flex: 1; font-size: 1rem }
.exercises button { align-self: start }

.fleet { --plane-size: 2.1rem; display: flex }
.fleet b { width: var(--plane-size); color: var(--night-muted); font-size: 1.2rem; line-height: var(--plane-size); text-align: center }

@media (max-width: 44rem) {
  .exercises article { border-radius: 0.75rem }
}
