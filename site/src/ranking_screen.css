.podium {
  display: grid;
  grid-template-columns: repeat(auto-fit, minmax(10rem, 1fr));
  gap: 1rem;
  margin-bottom: 2rem;
}

.podium:empty { display: none }

.leader {
  --mark-size: 2.75rem;
  display: grid;
  justify-items: center;
  align-content: start;
  gap: .5rem;
  padding: 1.5rem 1rem;
  border-radius: var(--radius);
  background: var(--team-paper);
  text-align: center;
}

.leader > * { margin: 0 }
.leader h2 { font: 700 1.5rem/1.2 var(--font-heading); overflow-wrap: anywhere }
.leader p { color: var(--team-ink) }

/* On a phone, the table's first cards say the same. */
@media (width < 40rem) {
  .podium { display: none }
}

/* When a row becomes a card, the name stays beside its place. */
.ranking :global(.ranked-place) { flex: none; width: auto; min-width: 0 }
.ranking :global(.ranked-name) { flex: 1 1 80%; max-width: none; margin-inline-start: 0 }

/* When a row becomes a card, the link to the notes ends it. */
.ranking :global(td:last-child) { order: 1; margin-block-start: .5rem }

/* Only a wide screen has room to name the teams that gave thanks. If a column has been hidden, the
   sixth is the link to the notes, which stays. */
@media (width < 64rem) {
  .ranking :global(tr > :nth-child(6):not(:last-child)) { display: none }
}
