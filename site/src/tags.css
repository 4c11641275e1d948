.team-badge { display: inline-flex; align-items: center; gap: .375rem; padding: .0625rem .5rem; border-radius: 1rem; background: color-mix(in oklab, var(--team) 17%, transparent); color: var(--team-ink); font-size: .75rem; font-weight: 500; white-space: nowrap }
.team-badge::before { content: ""; flex: none; width: .4375rem; height: .4375rem; border-radius: 50%; background: var(--team) }
