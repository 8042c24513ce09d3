.vial { display: block; width: var(--vial-width, 1.75rem); max-width: 100%; height: auto }
.glass { fill: var(--card); stroke: var(--muted-foreground); stroke-width: 1.25 }
.liquid { fill: var(--amber) }
.shine { stroke: #fff; stroke-width: 3; stroke-linecap: round; opacity: 0.45 }
.cap { fill: light-dark(#3b2233, #a5819a) }
.ridges { stroke: #fff; opacity: 0.25 }
.label { fill: #fffdf8; stroke: var(--muted-foreground); stroke-width: 0.75 }
text { font: 700 16px var(--font-code); fill: #2a1a25; text-anchor: middle; dominant-baseline: central }
text.long { font-size: 11px }
