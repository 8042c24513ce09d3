.stock { display: grid; gap: 0.75rem; grid-template-columns: repeat(auto-fit, minmax(10rem, 1fr)); margin: 0; padding: 0 }
.stock li { display: flex; gap: 0.85rem; align-items: center; margin: 0; padding: 0.85rem; border-radius: calc(var(--radius) * 1.5); background: var(--wash); --vial-width: 2.25rem }
.stock .run-out { box-shadow: inset 0 0 0 2px var(--miss) }
.stock div { display: grid; line-height: 1.35 }
.ready { margin-top: 0.35rem }
