.facts { display: grid; grid-template-columns: 1fr; gap: .75rem; margin: 0 }
.facts > div { display: grid; grid-template-columns: 8rem minmax(0, 1fr); gap: .1rem 1rem }
.facts dt { color: var(--muted-foreground); font: inherit }
.facts dd { display: grid; margin: 0 }

.closed-plan { display: grid; gap: .5rem; padding-block: .25rem }

@media (width < 40rem) { .facts > div { grid-template-columns: minmax(0, 1fr) } }
