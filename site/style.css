@import "stet/look";

@palette { color: #8a4b1f; gray: warm; buttons: ink }

:root {
  --radius: 6px;
  --font-heading: "Iowan Old Style", "Palatino Linotype", Palatino, Georgia, "Liberation Serif", serif;
}

.brand { font-family: var(--font-heading); font-size: 1.2rem }
.account { color: var(--muted-foreground); text-decoration: none; max-width: 7rem; overflow: hidden; text-overflow: ellipsis; white-space: nowrap }
h2 { font-family: var(--font-heading); font-size: 1.3rem }
.cards { display: grid; gap: 1rem; grid-template-columns: repeat(auto-fill, minmax(min(100%, 26rem), 1fr)) }
.seat-form { display: grid; grid-template-columns: minmax(0, 1fr) auto; gap: .5rem; margin-top: auto }
.card.stack > header { margin-bottom: 0 }
.list > li:has(> .avatar) { gap: .75rem; align-items: center }
.refusal { margin-top: 15vh; text-align: center }
.refusal h1 { margin-bottom: 1rem; font-weight: 400; text-wrap: balance }
.reading { max-width: 52rem }
.recap { font-family: var(--font-heading); font-size: 1.1rem; line-height: 1.6; white-space: pre-line }
.closing > small { flex: 1 1 14rem }
.holdings { display: flex; flex-wrap: wrap; gap: .75rem 2.5rem }
.holdings dt { font-size: .85rem; font-weight: 400; color: var(--muted-foreground) }
.holdings dd { display: flex; gap: .5rem; align-items: center; margin: 0; font: 1.15rem var(--font-heading) }
.numeral { min-width: 1.5rem; font: 1.25rem var(--font-heading); color: var(--muted-foreground); text-align: center }
.notice-cover [role] { display: flex; gap: .75rem; justify-content: center; align-items: center; padding: .25rem 1rem; border-bottom: 1px solid var(--border); font-size: .85rem; color: var(--muted-foreground) }
.notice-cover p { margin: 0 }

/* On a tablet, a game master's links only fit on one line without their icons. */
@media (48rem <= width < 62rem) {
  .shell > header { padding-inline: 1rem }
  .shell nav svg { display: none }
  .account { max-width: 4.5rem }
}

/* Factions. Each has a color, which is always shown beside its name. */
.of-ashen_court { --faction: light-dark(#7b5ea7, #b49ae0) }
.of-gull_runners { --faction: light-dark(#1d8a8a, #55c7c3) }
.of-iron_company { --faction: light-dark(#b5432f, #ee8570) }
.of-lantern_order { --faction: light-dark(#c48a12, #ecc05c) }
.of-reed_clans { --faction: light-dark(#5c8a2e, #9fca6b) }
.of-tide_guild { --faction: light-dark(#2f5fae, #84a9ee) }
.of-nobody { --faction: var(--border) }
.faction { white-space: nowrap }
.faction::before { content: ""; display: inline-block; width: .5em; height: .5em; margin: 0 .5em .1em .1em; rotate: 45deg; background: var(--faction) }

/* Scores */
.score { display: flex; flex: 1 1 16rem; gap: 1rem; align-items: baseline; min-width: 0 }
.score > div { min-width: 0 }
.score p { margin: 0; overflow-wrap: anywhere }
.score small { display: flex; flex-wrap: wrap; gap: .125rem .875rem; align-items: center; margin-top: .125rem; color: var(--muted-foreground) }
.score > .points { flex: none; width: 2.75rem; font-size: 1.5rem; text-align: end }
.points { font-family: var(--font-heading); font-variant-numeric: lining-nums tabular-nums }
.points.loss { color: var(--destructive) }
.uncounted > .score :is(.points, p) { color: var(--muted-foreground); text-decoration: line-through 1px }
td .note { margin-inline-end: .5rem }
td .points { font-size: 1.1rem }
.badge.secret { background: var(--foreground); color: var(--background) }
.entries > li { flex-wrap: wrap }
.entries .actions { flex: none; gap: 0; margin-inline-start: auto }

/* Exposures */
.exposure-note { display: block; margin-top: .125rem; color: var(--muted-foreground); overflow-wrap: anywhere }
.entries > li > .exposure-note { flex: 1 1 100%; margin: -.5rem 0 0; padding-inline-start: 3.75rem }
.subject { flex: 1 1 100%; display: grid; gap: .5rem; min-width: 0; margin-inline-start: 3.75rem; padding-block: .25rem; border-inline-start: 2px solid var(--border) }
dialog .subject { margin-inline-start: 0 }
.idle { margin: 0; padding-inline-start: 1rem }
.secret-text { flex: 1; min-width: 0 }
.secret-text .exposure-note { padding-inline-start: 3.75rem }
.secret-picker input { width: 100% }
.secret-picker footer { margin-top: 1rem; text-align: end }
.secret-list { max-height: min(24rem, 50dvh); overflow-y: auto }
.chosen-secret { display: flex; flex-wrap: wrap; gap: .5rem; align-items: start; margin-block: 1rem }
td .badge + .badge { margin-inline-start: .25rem }

/* Rulings */
.change { display: grid; gap: .5rem }
.change del { text-decoration: none }
.stakes { display: grid; gap: .5rem; padding: .75rem 1rem; border-inline-start: 3px solid var(--warning); background: color-mix(in oklab, var(--warning) 9%, var(--background)) }
.stakes > *, .verdict > * { margin: 0 }
.entries > li > .stakes { flex: 1 1 100% }
.affected { display: grid; gap: .5rem; margin: 0; padding: 0; list-style: none }
.affected p { display: flex; flex-wrap: wrap; gap: 0 .5rem; align-items: center; margin: 0; font-size: .9rem }
.records { margin: 0; padding: 0; list-style: none }
.records > li { display: grid; gap: .625rem; padding-block: 1rem }
.records > li + li { border-top: 1px solid var(--border) }
.records header { display: flex; flex-wrap: wrap; gap: .25rem .625rem; align-items: baseline }
.records header small { margin-inline-start: auto }
.verdict { display: grid; gap: .25rem; margin-inline-start: 3.75rem; overflow-wrap: anywhere }
nav .badge { padding-inline: .4rem; border-radius: 1rem; background: var(--primary-text); color: var(--background) }

/* Forms */
.reading form { max-width: none }
dialog.roomy { width: 46rem }
dialog form { max-width: none }
.pair { display: grid; gap: 1rem; grid-template-columns: repeat(auto-fit, minmax(min(100%, 15rem), 1fr)) }
.day-field { display: grid; grid-template-columns: 4rem minmax(0, 1fr) 4.75rem; gap: .25rem }
.score-fields { display: grid; gap: .75rem; grid-template-columns: repeat(auto-fit, minmax(9.5rem, 1fr)) }
.choices { display: grid; gap: .5rem; grid-template-columns: repeat(auto-fill, minmax(10rem, 1fr)) }

/* Signing in */
.sign-in { width: 100%; max-width: 24rem; margin-inline: auto }
.signed-out { visibility: hidden }
.sign-in-again { width: 26rem; border: 0; background: none; box-shadow: none }
.sign-in-again[open] { display: grid; gap: 1rem }
.sign-in-again > .row { order: -1 }
.sign-in-again::backdrop { background: var(--background) }
fieldset[name=code] { display: contents }
