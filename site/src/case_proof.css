.tally { display: flex; flex-wrap: wrap; align-items: baseline; gap: .5rem; margin-block: 1rem .75rem }
.tally strong { font-size: 2rem; line-height: 1; letter-spacing: -.02em }

.strip { display: flex; flex-wrap: wrap; align-items: center; gap: .3rem; print-color-adjust: exact }
.start { display: flex; align-items: center; gap: .35rem; height: 2rem; padding-inline: .6rem; border-radius: .4rem; background: var(--foreground); color: var(--background); font-weight: 500 }
.tile { display: grid; place-items: center; width: 2rem; height: 2rem; border-radius: 50%; background: var(--border); color: var(--muted-foreground) }
.is-counts { background: var(--proof); color: var(--background) }
.is-recurrence { background: var(--trouble); color: var(--background) }
.to-come { border: 1.5px dashed var(--input); background: none }

.assessor { display: block }
