@import "stet/look";

/* The build works out the page's colors from this one. */
@palette { color: #1f5fa8; gray: cool }

/* Green always means proof, and red a symptom. */
:root {
  --proof: light-dark(#15803d, #4ade80);
  --trouble: light-dark(#c62828, #f87171);
  --trouble-wash: color-mix(in srgb, var(--trouble) 9%, transparent);
}

.sign-in { width: 100%; max-width: 24rem; margin-inline: auto }
.signed-out { visibility: hidden }
.sign-in-again { width: 26rem; border: 0; background: none; box-shadow: none }
.sign-in-again[open] { display: grid; gap: 1rem }
.sign-in-again > .row { order: -1 }
.sign-in-again::backdrop { background: var(--background) }

.lobby { max-width: 28rem; padding-top: 12vh }
.lobby > .brand { display: flex; justify-content: center; align-items: center; gap: .5rem; font-size: 1.4rem; font-weight: 650; text-decoration: none }
.me { flex-wrap: nowrap }
.me > a { display: grid; min-width: 0; color: inherit; line-height: 1.25; text-decoration: none; overflow-wrap: anywhere }
.full-width { max-width: none }
.short-form { max-width: 28rem }
.fields { display: grid; grid-template-columns: repeat(auto-fit, minmax(11rem, 1fr)); gap: 1rem }
.badges { display: inline-flex; flex-wrap: wrap; gap: .25rem }
.code { font-weight: 600; font-variant-numeric: tabular-nums }
.void { color: var(--muted-foreground); text-decoration: line-through }
.prose { white-space: pre-line; overflow-wrap: anywhere }
.sections { --gap: 2rem }
.with-aside { display: grid; grid-template-columns: minmax(0, 1fr); gap: 2rem 3rem; align-items: start; margin-top: 2rem }

@media (width >= 68rem) { .with-aside { grid-template-columns: minmax(0, 1fr) 18rem } }
