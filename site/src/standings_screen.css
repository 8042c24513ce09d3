.podium { display: flex; gap: 0.5rem; justify-content: center; align-items: end; padding: 2rem 1rem 0; border-radius: calc(var(--radius) * 2); background: var(--wash); text-align: center }
.podium > div { display: grid; flex: 0 1 14rem; min-width: 0; gap: 0.15rem; overflow-wrap: anywhere }
.podium b { font: 600 clamp(1rem, 2.5vw, 1.35rem) var(--font-heading) }
.place-1 { --height: 7rem; --metal: #e3b04b }
.place-2 { order: -1; --height: 5rem; --metal: #c3bfc4 }
.place-3 { --height: 3.5rem; --metal: #d29a72 }
.plinth { display: grid; place-items: center; height: var(--height); margin-top: 0.6rem; border-radius: var(--radius) var(--radius) 0 0; background: linear-gradient(color-mix(in oklab, var(--metal) 65%, white), var(--metal)); color: #2a1a25; font: 700 2rem var(--font-heading) }

.rungs { display: flex; gap: 3px; min-width: 10rem }
.rungs span { flex: 1; height: 0.6rem; border-radius: 2px; background: var(--border) }
.rungs .twice { background: var(--primary-text) }
.rungs .once { background: color-mix(in oklab, var(--primary-text) 40%, var(--card)) }
