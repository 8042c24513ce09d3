.sniffing {
  display: grid; place-content: center; justify-items: center; gap: 1.25rem;
  min-height: 29rem; padding: 1.75rem 1rem; outline: none; text-align: center;
  border: 1px solid var(--border); border-radius: calc(var(--radius) * 2);
  background: radial-gradient(ellipse at 50% 45%, var(--card) 15%, var(--wash) 80%);
}

.sniffing > [role=status] { display: grid; justify-items: center; gap: 0.75rem }
form { justify-items: center }
h2 { font-size: 1.7rem }
.primary, .offers button { justify-self: center; align-self: center; min-height: 2.75rem; padding-inline: 1.75rem }
.offers { justify-content: center }
.warm-up { font-size: 1rem }
.briefing { max-width: 34rem; font-size: 0.875rem; white-space: pre-line; overflow-wrap: anywhere }
.spared { max-width: 28rem }
.trio { display: flex; gap: 1rem; margin-bottom: 0.5rem; --vial-width: 4rem }

.choices { display: grid; grid-template-columns: repeat(3, minmax(0, 1fr)); gap: clamp(0.25rem, 2vw, 1.5rem); --vial-width: 5.75rem }
.choices label { display: grid; grid-template-columns: minmax(0, 1fr); justify-items: center; gap: 0.75rem; padding: 1.25rem clamp(0.5rem, 2vw, 1.5rem) 0.75rem; border: 2px solid transparent; border-radius: 1rem; cursor: pointer }
.choices label:has(:checked) { border-color: var(--primary); background: var(--card) }
.choices label :global(svg) { transition: translate 150ms }
.choices label:is(:hover, :has(:checked)) :global(svg) { translate: 0 -0.4rem }

.seal { display: grid; place-items: center; width: 4.5rem; height: 4.5rem; border-radius: 50%; background: var(--right); color: var(--card) }
.seal :global(svg) { width: 2.25rem; height: 2.25rem }
.seal.missed { background: var(--miss) }
