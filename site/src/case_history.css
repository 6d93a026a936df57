.comment { gap: .5rem }
.comment textarea { min-height: 2.5rem }
.comment button { justify-self: end }

.history { display: grid; margin: 0; padding: 0; list-style: none }
.history li { position: relative; display: grid; gap: .1rem; margin: 0 0 0 .3rem; padding: 0 0 1rem 1.1rem; border-left: 1px solid var(--border) }
.history li:last-child { border-color: transparent }
.history li::before { content: ""; position: absolute; top: .35rem; left: -.3rem; width: .55rem; height: .55rem; border-radius: 50%; background: var(--muted-foreground) }
.history details, .history summary { min-height: 0; margin: 0; padding: 0; border: 0 }
.history p { margin: 0 }
.history strong { font-weight: 600 }

@media print { .comment { display: none } }
