.run { display: grid; gap: 1.5rem }
.how { display: grid; gap: 1rem 2rem; grid-template-columns: repeat(auto-fit, minmax(min(15rem, 100%), 1fr)); padding: 0; list-style: none; color: var(--muted-foreground) }
.how li { margin: 0 }
.how b { display: block; color: var(--foreground) }

@media (min-width: 56rem) {
  .run { grid-template-columns: 1fr 16rem }
}
