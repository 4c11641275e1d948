hgroup { flex: 1 1 14rem; min-width: 0; overflow-wrap: anywhere }
.entries { display: grid; grid-template-columns: minmax(0, 1fr); gap: 1rem }
.entries:empty, main > :global(nav:empty) { display: none }
article { --gap: .75rem; overflow-wrap: anywhere }
article p { margin: 0 }
.author { font-weight: 600 }
.quoted { max-height: 24rem }
