/* The form goes beside the notes, or above them on a narrow screen. */
.wall { display: grid; grid-template-columns: 21rem minmax(0, 1fr); align-items: start; gap: 2rem }
.wall > * { display: grid; gap: 1.25rem }
.compose h2 { font: 700 1.375rem var(--font-heading) }
.compose :global(input) { width: 100% }
.filters { display: grid; grid-template-columns: 1fr 10rem 13rem; align-items: end; gap: .75rem }

@media (width < 68rem) {
  .filters { grid-template-columns: 1fr 1fr }
  .filters > :global(:first-child) { grid-column: 1 / -1 }
}

@media (width < 48rem) {
  .wall { grid-template-columns: minmax(0, 1fr) }
}
