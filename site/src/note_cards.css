.notes {
  display: grid;
  grid-template-columns: repeat(auto-fill, minmax(min(19rem, 100%), 1fr));
  gap: 1rem;
  outline: 0;
}

.note {
  display: flex;
  flex-direction: column;
  gap: .875rem;
  padding: 1.125rem 1.25rem;
  border: 1px solid color-mix(in oklab, var(--team) 22%, transparent);
  border-radius: var(--radius) var(--radius) 2rem var(--radius);
  background: var(--team-paper);
  overflow-wrap: anywhere;
}

.note:has(.hidden-for) { border: 1px dashed var(--input); background: none }
.left-out { color: var(--team-ink); font-size: .8125rem; font-weight: 600 }

.to { display: flex; align-items: center; gap: .625rem }

.to > div {
  display: flex;
  flex: 1;
  flex-wrap: wrap;
  align-items: center;
  gap: .125rem .5rem;
  min-width: 0;
}

h3, .note > * { margin: 0 }
h3 { font: 600 .9375rem var(--font-sans) }

.words {
  flex: 1;
  max-height: 24rem;
  overflow-y: auto;
  font: 1.0625rem/1.5 var(--font-heading);
  white-space: pre-line;
}

.signature { display: grid; color: var(--muted-foreground); font-size: .8125rem }
.from { color: var(--team-ink) }
