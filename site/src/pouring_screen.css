.pour { max-width: none; margin-bottom: 0.5rem; overflow-wrap: anywhere; break-after: avoid }
.trays { display: grid; gap: 1rem; grid-template-columns: repeat(auto-fill, minmax(16rem, 1fr)) }
.tray { padding: 0.75rem; border-radius: var(--radius); background: var(--wash); break-inside: avoid }
.tray ul { display: grid; grid-template-columns: repeat(3, 1fr); gap: 0.5rem; margin: 0.5rem 0 0; padding: 0 }
.tray li { display: grid; gap: 0.25rem; margin: 0; text-align: center }
.tag { padding: 0.5rem 0; border: 1px dashed var(--muted-foreground); background: var(--card); font: 700 1.15rem var(--font-code) }
small { color: var(--muted-foreground) }
.odd small { color: var(--primary-text); font-weight: 700; text-transform: uppercase }
