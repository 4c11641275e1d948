.portrait { width: 3.5rem; height: 3.5rem; font-size: 1.25rem }
hgroup { flex: 1 1 14rem }
header { overflow-wrap: anywhere }
header button { flex: none; max-width: 100%; white-space: normal }
.results { display: grid; grid-template-columns: repeat(auto-fill, minmax(15rem, 1fr)); gap: 1rem }
.results:empty { display: none }
.result { --mark-size: 2.25rem; padding: .875rem 1rem }
.figures { display: grid }
