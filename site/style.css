@import "stet/look";

/* The build works out the page's colors from this one. */
@palette { color: #3f43a8 }

:root { --radius: 0.625rem }

/* Each response has a color, which whatever is inside it reads as --tone. */
.is-certain { --tone: light-dark(#157f5b, #4cc79a) }
.is-wavering { --tone: light-dark(#a86200, #f0b24a) }
.is-silent { --tone: light-dark(#717589, #9a9eb3) }
.is-withdrawing { --tone: light-dark(#c2364b, #f4808f) }
.mark {
  display: inline-grid; place-items: center; flex: none; width: var(--mark, 1.375rem); height: var(--mark, 1.375rem);
  border-radius: 28%; color: var(--tone); background: color-mix(in srgb, var(--tone) 16%, var(--card)); vertical-align: middle;
}
.mark svg { width: 68%; height: 68%; stroke-width: 2.75 }
.question-mark::before { content: "?"; font: 800 calc(var(--mark, 1.375rem) * 0.68) / 1 var(--font-sans) }
.eyebrow { font-size: 0.75rem; font-weight: 650; letter-spacing: 0.06em; text-transform: uppercase; color: var(--primary-text) }

.history { margin: 0; padding: 0; list-style: none; --mark: 1.75rem }
.history li { display: flex; gap: 0.75rem; padding-block: 0.7rem; border-top: 1px solid var(--border) }
.history li > div { flex: 1; min-width: 0; padding-top: 0.2rem }
.history li > small { padding-top: 0.25rem; color: var(--muted-foreground) }
.history .badge { margin-inline-start: 0.5rem }
.history blockquote { margin: 0.25rem 0 0; padding: 0; border: 0; white-space: pre-line; overflow-wrap: anywhere }

/* The frame */
.account-link { display: flex; align-items: center; gap: 0.5rem; color: inherit; text-decoration: none }
.stack > :is(p, h2) { margin-block: 0 }
.flow > p.alert { max-width: none }
.two-columns { display: grid; grid-template-columns: minmax(0, 3fr) minmax(0, 2fr); gap: 2rem 2.5rem; margin-top: 2.5rem; align-items: start }
.two-columns > section { padding-top: 1rem; border-top: 2px solid var(--foreground) }
@media (width < 60rem) { .two-columns { grid-template-columns: minmax(0, 1fr) } }
.subnav { display: flex; gap: 1.5rem; border-bottom: 1px solid var(--border) }
.subnav a { padding-block: 0.5rem; color: var(--muted-foreground); font-weight: 550; text-decoration: none }
.subnav a[aria-current] { color: var(--foreground); box-shadow: 0 2px var(--primary) }
.practice { padding: 0.4rem 0.85rem; border-radius: var(--radius); font-size: 0.8125rem; background: light-dark(#fff3dc, #3a2d12) }
.small-form { max-width: 26rem }

/* Signing in */
.doorway { display: grid; grid-template-columns: 1fr 1fr; min-height: 100dvh }
.doorway > main { display: grid; align-content: center; padding: 2rem 1rem }
.doorway > aside {
  display: grid; align-content: center; gap: 1rem; padding: clamp(1.5rem, 6vw, 6rem);
  color: #fff; background: linear-gradient(160deg, #23266b, #3f43a8); font-size: 1.15rem;
}
.doorway > aside > svg { width: 3rem; height: 3rem }
.doorway > aside svg { color: #ffc15e }
.doorway ul { margin: 1rem 0 0; padding: 0; list-style: none; font-size: 1rem }
.doorway li { display: flex; align-items: center; gap: 0.75rem; padding-block: 0.4rem }
.doorway-title { font-size: clamp(1.75rem, 4vw, 3.25rem); font-weight: 700; line-height: 1.1; letter-spacing: -0.02em }
@media (width < 48rem) {
  .doorway { grid-template: auto 1fr / 1fr }
  .doorway > main { align-content: start }
}

.sign-in { width: 100%; max-width: 24rem; margin-inline: auto }
.signed-out { visibility: hidden }
.sign-in-again { width: 26rem; border: 0; background: none; box-shadow: none }
.sign-in-again[open] { display: grid; gap: 1rem }
.sign-in-again > .row { order: -1 }
.sign-in-again::backdrop { background: var(--background) }
fieldset[name=code] { display: contents }

/* Tables of people */
.person, .two-lines { display: grid; line-height: 1.35 }
:is(.person, .two-lines) small { color: var(--muted-foreground) }
.person a { width: fit-content; text-decoration: none }
.person a:hover { text-decoration: underline }
.trail { display: inline-flex; gap: 3px; vertical-align: middle }
.change { max-width: 22rem; overflow-wrap: anywhere }
.change b { color: var(--tone) }
.change .month { white-space: nowrap }
.pasted-list { min-height: 10rem; max-height: 40dvh }

/* A graduate's screen */
.graduate { width: 100%; max-width: 44rem; margin-inline: auto; --gap: 1.25rem }
.greeting {
  display: flex; flex-wrap: wrap; gap: 1rem; align-items: center; justify-content: space-between; padding: 1.5rem;
  border-radius: calc(var(--radius) * 1.4); color: #fff; background: linear-gradient(120deg, #23266b, #3f43a8);
}
.greeting p, .answered p, .answered h2, .choices h2, .doorway > aside p { margin: 0 }
.greeting h1 { margin: 0 0 0.25rem; color: inherit; overflow-wrap: anywhere }
.countdown b { font-size: 2.25rem; line-height: 1; color: #ffc15e }
.choices { display: grid; grid-template-columns: repeat(3, 1fr); gap: 0.75rem; padding: 0; border: 0 }
.choices legend { margin-bottom: 1rem; padding: 0 }
.choices h2 { font-size: 1.375rem }
.choice {
  position: relative; display: grid; gap: 0.15rem; align-content: start; justify-items: start; padding: 1rem; cursor: pointer;
  border: 1px solid var(--input); border-radius: var(--radius); --mark: 2.25rem;
}
.choice .mark { margin-bottom: 0.5rem }
.choice input { position: absolute; inset: 1rem 1rem auto auto; margin: 0 }
.choice:hover { border-color: var(--tone) }
.choice:has(:checked) { border-color: var(--tone); box-shadow: 0 0 0 1px var(--tone); background: color-mix(in srgb, var(--tone) 6%, var(--card)) }
.answered { --mark: 2.75rem }
.answered > div { flex: 1 1 14rem }
.assurance { display: flex; max-width: none; gap: 0.6rem; color: var(--muted-foreground) }
.assurance svg { flex: none; margin-top: 0.2rem }
@media (width < 36rem) {
  .choices { grid-template-columns: 1fr; gap: 0.5rem }
  .choice { grid-template-columns: auto 1fr; column-gap: 0.75rem; padding: 0.75rem }
  .choice .mark { margin: 0 }
}

/* The grid of patterns */
.rate-grid { display: table; width: 100%; table-layout: fixed; border: 0; border-collapse: separate; border-spacing: 6px }
.rate-grid :is(th, td) { padding: 0.5rem; border: 0; background: none; text-align: center; vertical-align: middle; color: var(--foreground) }
.rate-grid thead td { width: 9.5rem }
.rate-grid th { font-size: 0.875rem }
.rate-grid th[scope=row] { text-align: start }
.rate-grid th .mark { margin-inline-end: 0.5rem }
.rate-grid tbody td { height: 5.25rem; border-radius: var(--radius) }
.rate-grid td :is(b, small) { display: block; color: inherit }
.rate-grid .known { color: #14163d; background: color-mix(in oklab, #1b1d5c var(--shade), #e3e4fb) }
.rate-grid .known b { font-size: 1.5rem }
.rate-grid .strong { color: #fff }
.rate-grid .unknown { border: 1px dashed var(--input); color: var(--muted-foreground) }
.stage-picker { min-width: 11rem }
.inline-form > button { align-self: end }
.inline-form > div { flex: 0 1 9rem }
@media (width < 40rem) {
  .rate-grid { border-spacing: 3px; font-size: 0.75rem }
  .rate-grid :is(th, td) { padding: 0.25rem 0 }
  .rate-grid thead td { width: 1.75rem }
  .rate-grid th span:not(.mark) { position: absolute; clip-path: inset(50%); width: 1px; overflow: hidden }
  .rate-grid th .mark { margin: 0 }
  .rate-grid .known b { font-size: 1.15rem }
}

/* Forecasts */
.first-steps, .intake-cards { display: grid; grid-template-columns: repeat(auto-fit, minmax(min(100%, 20rem), 1fr)); gap: 1rem }
.intake-cards { margin-top: 1.75rem }
.intake-card .legend { display: grid; grid-template-columns: 1fr 1fr }
.first-steps { padding: 0; list-style: none }
.first-steps li { margin: 0 }
.first-steps svg { width: 2rem; height: 2rem; color: var(--primary-text) }
.intake-card { position: relative; align-content: start }
.intake-card:hover { border-color: var(--primary) }
.intake-card h2 { margin: 0; overflow-wrap: anywhere }
.intake-card h2 a { color: inherit; text-decoration: none }
.intake-card h2 a::after { content: ""; position: absolute; inset: 0; z-index: 1 }
.intake-card footer { margin: 0; padding-top: 0.75rem; border-top: 1px solid var(--border); font-size: 0.8125rem }
.half-recorded { display: grid; gap: 0.25rem }
.half-recorded :is(p, ul, li) { max-width: none; margin-block: 0; overflow-wrap: anywhere }
.stage { max-width: none }
.hindsight { max-width: none; padding-top: 1rem; border-top: 1px solid var(--border) }
.headline { display: flex; align-items: center; gap: 0.75rem; min-height: 3rem }
.headline > b { font-size: 3rem; line-height: 1; letter-spacing: -0.03em; color: var(--primary-text) }
.forecast-bar { position: relative; display: flex; height: 1.125rem; margin-block: 0.25rem 0.75rem }
.forecast-bar .seats { position: absolute; inset-block: -0.3rem; translate: -50%; outline: 1px solid var(--card) }
.coming { background: var(--primary) }
.unsure { background: repeating-linear-gradient(135deg, var(--input) 0 1.5px, transparent 1.5px 4.5px) }
.not-coming { background: light-dark(#dfe0f2, #34364f) }
.seats, .legend i.seats { width: 3px; border-radius: 2px; background: #e08a00 }
.legend { display: flex; flex-wrap: wrap; gap: 0.25rem 1rem; margin: 0; padding: 0; list-style: none; font-size: 0.8125rem; color: var(--muted-foreground) }
.legend li { display: flex; align-items: center; gap: 0.35rem; margin: 0 }
.legend i { width: 0.7rem; height: 0.7rem; border-radius: 2px }

/* On a phone, a pattern's two marks stand for its name, which leaves room for its figures. */
.pattern-label { margin-inline-start: 0.5rem }
@media (width < 40rem) {
  .pattern-label { display: inline-block; width: 0; margin: 0; overflow: hidden; vertical-align: middle }
  .groups :is(th, td) { padding-inline: 0.25rem }
}

.track-record { margin-top: 2.5rem; padding-top: 1rem; border-top: 2px solid var(--foreground) }
@media (width < 40rem) {
  .track-record :is(th, td, th *) { white-space: normal; font-size: 0.75rem }
  .track-record :is(th, td) { padding-inline: 0.15rem }
}

/* Charts */
.month-chart { display: flex; gap: 0.5rem; text-align: center; color: var(--muted-foreground) }
.month-chart > div { flex: 1; max-width: 5.5rem; min-width: 0 }
.pile { display: flex; flex-direction: column-reverse; height: 14rem; margin-bottom: 0.25rem }
.pile div { display: grid; place-items: center; overflow: hidden; font-size: 0.75rem; line-height: 1; color: var(--background); box-shadow: inset 0 1px var(--background) }
.pile div, .reasons div, .legend i[class^=is-] { background: var(--tone) }
.reasons { margin: 0; padding: 0; list-style: none }
.reasons li { display: grid; grid-template-columns: 1fr auto; gap: 0.2rem; margin: 0 0 0.75rem }
.reasons div { grid-column: span 2; height: 0.5rem; border-radius: 2px }

/* One graduate, as recruiters see them */
.facts dd:first-of-type { font-size: 1.25rem }
.facts .badge { font-size: 1rem }
.notes { margin: 0; padding: 0; list-style: none }
.notes li { display: flex; align-items: start; justify-content: space-between; gap: 0.5rem; padding-block: 0.7rem; border-top: 1px solid var(--border) }
.notes span { white-space: pre-line; overflow-wrap: anywhere }
.reissue { overflow-wrap: anywhere }
.reissue h3 { margin: 0 }
.reissue > p { white-space: pre-line }
