.filters { display: grid; grid-template-columns: 1fr 11rem 15rem; align-items: end; gap: .75rem }

@media (width < 48rem) {
  .filters { grid-template-columns: 1fr 1fr }
  .filters > :global(:first-child) { grid-column: 1 / -1 }
}
