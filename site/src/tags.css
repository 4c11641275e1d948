.team-badge {
  display: inline-flex;
  align-items: center;
  gap: .375rem;
  padding: .0625rem .5rem;
  border-radius: 1rem;
  background: color-mix(in oklab, var(--team) 17%, transparent);
  color: var(--team-ink);
  font-size: .75rem;
  font-weight: 500;
  overflow-wrap: anywhere;
}

/* A table would squeeze its column, where it could scroll. */
:global(td) .team-badge { white-space: nowrap }

.team-badge::before {
  content: "";
  flex: none;
  width: .4375rem;
  height: .4375rem;
  border-radius: 50%;
  background: var(--team);
}

.place {
  --size: var(--mark-size, 1.625rem);
  display: inline-grid;
  flex: none;
  place-items: center;
  width: var(--size);
  height: var(--size);
  border-radius: 50%;
  font-size: calc(var(--size) / 2);
  font-weight: 700;
}

.gold { background: #f7cf5c; color: #4d3800 }
.silver { background: #d5d9df; color: #33383f }
.bronze { background: #e8b48c; color: #52290a }
