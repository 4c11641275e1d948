.teams {
  display: grid;
  grid-template-columns: repeat(auto-fill, minmax(min(16rem, 100%), 1fr));
  gap: 1rem;
}

.team {
  display: flex;
  flex-direction: column;
  gap: .5rem;
  padding: .75rem;
  border-top: 4px solid var(--team);
  border-radius: var(--radius);
  background: var(--team-paper);
}

.team :global(ul) { flex: 1; min-height: 3rem }

.heading {
  display: flex;
  align-items: center;
  gap: .5rem;
  padding-inline-start: .25rem;
  color: var(--team-ink);
}

.heading small { margin-inline-start: auto; white-space: nowrap }
.heading h2 { margin: 0; overflow-wrap: anywhere }

.unplaced { padding: 1rem; border: 1px dashed var(--input); border-radius: var(--radius) }

.unplaced :global(ul) {
  display: grid;
  grid-template-columns: repeat(auto-fill, minmax(min(18rem, 100%), 1fr));
  min-height: 2.5rem;
  margin-top: .75rem;
}

.who { margin-inline-start: .25rem; display: grid; min-width: 0; overflow-wrap: anywhere }
.who b { font-weight: 500 }
.who small { color: var(--muted-foreground) }
