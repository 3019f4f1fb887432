@import "stet/look";

@palette { color: #8a4b1f; gray: warm; buttons: ink }

:root {
  --radius: 6px;
  --font-heading: "Iowan Old Style", "Palatino Linotype", Palatino, Georgia, "Liberation Serif", serif;
}

.brand { font-family: var(--font-heading); font-size: 1.2rem }
.account { color: var(--muted-foreground); text-decoration: none }
.cards { display: grid; gap: 1rem; grid-template-columns: repeat(auto-fill, minmax(min(100%, 22rem), 1fr)) }
.seat-form { display: grid; grid-template-columns: minmax(0, 1fr) auto; gap: .5rem; margin-top: auto }
.reading { max-width: 52rem }
.recap { font-family: var(--font-heading); font-size: 1.1rem; line-height: 1.6; white-space: pre-line }
.numeral { min-width: 1.5rem; font: 1.25rem var(--font-heading); color: var(--muted-foreground); text-align: center }

/* Forms */
dialog.roomy { width: 40rem }
.pair { display: grid; gap: 1rem; grid-template-columns: repeat(auto-fit, minmax(min(100%, 15rem), 1fr)) }
.day-field { display: grid; grid-template-columns: 4rem minmax(0, 1fr) 4.75rem; gap: .25rem }
.choices { display: grid; gap: .5rem; grid-template-columns: repeat(auto-fill, minmax(10rem, 1fr)) }

/* Signing in */
.sign-in { width: 100%; max-width: 24rem; margin-inline: auto }
.signed-out { visibility: hidden }
.sign-in-again { width: 26rem; border: 0; background: none; box-shadow: none }
.sign-in-again[open] { display: grid; gap: 1rem }
.sign-in-again > .row { order: -1 }
.sign-in-again::backdrop { background: var(--background) }
fieldset[name=code] { display: contents }
