.figures { display: grid; gap: 0.75rem; grid-template-columns: repeat(auto-fit, minmax(10rem, 1fr)); margin: 0 }
.figures > div { display: grid; align-content: center; gap: 0.15rem; padding: 0.75rem 1.1rem; border: 1px solid var(--border); border-radius: calc(var(--radius) * 1.5); --pip: var(--right) }
.figures > .misses { --pip: var(--miss) }
.figures :is(dt, dd) { margin: 0; color: var(--muted-foreground); font-size: 0.875rem; font-weight: 400 }
.figures dt + dd { color: var(--foreground); font: 600 1.6rem var(--font-heading) }
.pips { display: flex; flex-wrap: wrap; gap: 0.3rem; padding-block: 0.25rem }
.pips span { width: 0.8rem; height: 0.8rem; border: 1.5px solid var(--pip); border-radius: 50% }
.pips .filled { background: var(--pip) }
