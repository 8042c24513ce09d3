.contests { display: grid; gap: 1.25rem; grid-template-columns: repeat(auto-fill, minmax(min(20rem, 100%), 1fr)) }
.contest { color: inherit; text-decoration: none; overflow-wrap: anywhere }
.contest:hover { border-color: var(--primary) }
.contest > .row { flex-wrap: nowrap; justify-content: space-between; align-items: start }
.rack { display: flex; gap: 0.25rem; min-width: 0 }
.rack :global(svg) { min-width: 0; flex: 0 1 auto }
