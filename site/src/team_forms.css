.swatches { display: flex; flex-flow: row wrap; gap: .625rem }

.swatches input {
  width: 1.75rem;
  height: 1.75rem;
  border: 0;
  border-radius: 50%;
  background: var(--team);
  appearance: none;
}

.swatches input:checked { box-shadow: 0 0 0 2px var(--popover), 0 0 0 4px var(--team) }
