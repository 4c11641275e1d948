.podium { display: grid; grid-template-columns: repeat(auto-fit, minmax(10rem, 1fr)); gap: 1rem }
.podium:empty { display: none }
.leader { --mark-size: 2.75rem; display: grid; justify-items: center; align-content: start; gap: .5rem; padding: 1.5rem 1rem; border-radius: var(--radius); background: var(--team-paper); text-align: center }
.leader h2 { font-size: 1.375rem; overflow-wrap: anywhere }
.leader p { color: var(--team-ink) }
