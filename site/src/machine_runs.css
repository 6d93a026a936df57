.run { display: grid; grid-template-columns: 1fr auto; align-items: baseline; gap: .25rem .5rem; margin-top: 1rem }
.run a { color: inherit; font-weight: 600; text-decoration: none; overflow-wrap: anywhere }
.run a:hover { text-decoration: underline }
.bars { display: grid; grid-column: 1 / -1; align-items: center; gap: 2px; height: 1.5rem; print-color-adjust: exact }
.bars span { height: 60%; border-radius: 1rem; background: color-mix(in srgb, var(--proof) 45%, transparent) }
.bars .faulty { height: 100%; background: var(--trouble) }
