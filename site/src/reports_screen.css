.cases { display: grid; grid-template-columns: minmax(0, 1fr); gap: 1rem; outline: 0 }
.cases:empty, section > :global(nav:empty) { display: none }
article { --gap: .75rem; overflow-wrap: anywhere }
h3 { font: 600 .9375rem var(--font-sans) }
h3, article p { margin: 0 }
.why p { max-height: 12rem; overflow-y: auto; white-space: pre-line }
