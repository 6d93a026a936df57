@import "stet/look";

/* The build works out the page's colors from this one. */
@palette { color: #1f5fa8; gray: cool }

.sign-in { width: 100%; max-width: 24rem; margin-inline: auto }
.signed-out { visibility: hidden }
.sign-in-again { width: 26rem; border: 0; background: none; box-shadow: none }
.sign-in-again[open] { display: grid; gap: 1rem }
.sign-in-again > .row { order: -1 }
.sign-in-again::backdrop { background: var(--background) }
fieldset[name=code] { display: contents }

.lobby { max-width: 28rem; padding-top: 12vh }
.lobby > .brand { display: flex; justify-content: center; align-items: center; gap: .5rem; font-size: 1.4rem; font-weight: 650; text-decoration: none }
.me { flex-wrap: nowrap }
.me > a { display: grid; min-width: 0; color: inherit; line-height: 1.25; text-decoration: none; overflow-wrap: anywhere }
.short-form { max-width: 28rem }
