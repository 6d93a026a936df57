.flag { display: flex; align-items: center; gap: .9rem; padding: .8rem 1rem; border: 1px solid color-mix(in srgb, var(--trouble) 35%, transparent); border-radius: var(--radius); background: var(--trouble-wash); color: var(--trouble); text-decoration: none }
.flag:hover { border-color: var(--trouble) }
.flag > span { display: grid; flex: 1 }
.flag small { color: var(--foreground) }

.cases a { color: inherit; font-weight: 600; text-decoration: none }
.cases a:hover { text-decoration: underline }
.stage { min-width: 8rem; text-align: end }

@media (width < 40rem) {
  .cases li { flex-wrap: wrap }
  .cases li > div { flex-basis: 100% }
  .stage { text-align: start }
}
