.contests { display: grid; gap: 1.25rem; grid-template-columns: repeat(auto-fill, minmax(min(20rem, 100%), 1fr)) }
.contest { align-content: start; color: inherit; text-decoration: none; overflow-wrap: anywhere }
.contest:hover { border-color: var(--primary) }
.contest > .row { flex-wrap: nowrap; justify-content: space-between; align-items: start }
.rack { display: flex; align-items: end; height: 3.5rem; gap: 0.25rem; min-width: 0 }
.rack :global(svg) { min-width: 0; flex: 0 1 auto }
.turnout { display: flex; flex-wrap: wrap; gap: 0.25rem 1.25rem; padding-top: 0.85rem; border-top: 1px solid var(--border) }
.turnout span { display: flex; gap: 0.4rem; align-items: center }
