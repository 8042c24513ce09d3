.paths { display: grid; gap: 1rem; grid-template-columns: repeat(auto-fill, minmax(min(25rem, 100%), 1fr)) }
.path { color: inherit; text-decoration: none }
.path:hover { border-color: var(--primary) }
.who { display: grid; flex: 1 1 auto; overflow-wrap: anywhere }
