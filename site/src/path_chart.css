.chart { display: grid; grid-template-columns: auto minmax(0, 1fr); gap: 0.75rem; --band: 2.6rem }
.compact { gap: 0.4rem; font-size: 0.75rem; --band: 1.3rem }
.axis div { display: grid; align-content: center; height: var(--band); color: var(--muted-foreground); line-height: 1.15; text-align: end }
.axis b { color: var(--foreground); font-size: 0.875rem }
.plot { position: relative; overflow: auto hidden; border-radius: var(--radius) }
.plot > svg { position: absolute; width: 100%; height: 100% }

.band { fill: var(--amber); stroke: var(--card) }
.step { stroke: var(--muted-foreground); stroke-width: 1.5 }
.score { stroke: var(--primary-text); stroke-width: 1.5; stroke-dasharray: 5 3 }
.next { fill: var(--card); stroke: var(--foreground); stroke-width: 2 }
.point { overflow: visible }
.mark circle { fill: var(--right) }
.mark path { fill: none; stroke: var(--card); stroke-width: 2; stroke-linecap: round; stroke-linejoin: round }
.miss path { stroke: var(--miss); stroke-width: 3.5 }
.struck { fill: var(--card); stroke: var(--muted-foreground); stroke-width: 1.5; stroke-dasharray: 3 2 }
.struck + .mark { opacity: 0.55 }
.compact :is(.mark, .struck) { scale: 0.68 }

.legend { display: flex; flex-wrap: wrap; gap: 0.25rem 1.25rem; padding: 0; color: var(--muted-foreground); font-size: 0.875rem }
.legend li { display: flex; gap: 0.35rem; align-items: center; margin: 0 }
.legend svg { width: 1.2rem; height: 1.2rem }
