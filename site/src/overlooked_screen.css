.spell { display: inline-flex; align-items: center; gap: .5rem }

.track {
  width: clamp(5rem, 14vw, 12rem);
  height: .5rem;
  border-radius: 1rem;
  background: var(--secondary);
}

.track span { display: block; height: 100%; border-radius: inherit; background: var(--input) }
.days { min-width: 4rem; text-align: end }
.long .track span { background: var(--primary) }
.long .days { color: var(--primary-text); font-weight: 600 }
