@import "stet/look";

/* The build works out the page's colors from this one. */
@palette { color: #3f43a8 }

:root { --radius: 0.625rem }

/* The frame */
.account-link { display: flex; align-items: center; gap: 0.5rem; color: inherit; text-decoration: none }
.small-form { max-width: 26rem }

/* Signing in */
.doorway { display: grid; grid-template-columns: 1fr 1fr; min-height: 100dvh }
.doorway > main { display: grid; align-content: center; padding: 2rem 1rem }
.doorway > aside {
  display: grid; align-content: center; gap: 1rem; padding: clamp(1.5rem, 6vw, 6rem);
  color: #fff; background: linear-gradient(160deg, #23266b, #3f43a8); font-size: 1.15rem;
}
.doorway > aside > svg { width: 3rem; height: 3rem }
.doorway > aside svg { color: #ffc15e }
.doorway ul { margin: 1rem 0 0; padding: 0; list-style: none; font-size: 1rem }
.doorway li { display: flex; align-items: center; gap: 0.75rem; padding-block: 0.4rem }
.doorway-title { font-size: clamp(1.75rem, 4vw, 3.25rem); font-weight: 700; line-height: 1.1; letter-spacing: -0.02em }
@media (width < 48rem) {
  .doorway { grid-template: auto 1fr / 1fr }
  .doorway > main { align-content: start }
}

.sign-in { width: 100%; max-width: 24rem; margin-inline: auto }
.signed-out { visibility: hidden }
.sign-in-again { width: 26rem; border: 0; background: none; box-shadow: none }
.sign-in-again[open] { display: grid; gap: 1rem }
.sign-in-again > .row { order: -1 }
.sign-in-again::backdrop { background: var(--background) }
fieldset[name=code] { display: contents }

/* Tables of people */
.person { display: grid; line-height: 1.3 }
.person small { color: var(--muted-foreground) }
.pasted-list { min-height: 10rem; max-height: 40dvh }
