.date-control { display: grid; gap: .25rem }
.date-stepper { display: grid; grid-template-columns: auto minmax(0, 15rem) auto; justify-content: center; align-items: center }
output { display: grid; text-align: center }
output strong { font: 1.5rem var(--font-heading); font-variant-numeric: lining-nums }
small { color: var(--muted-foreground) }
input { width: 100% }

/* The margin is half of the slider's thumb, so that a pin is under the thumb on its day. */
.pins { position: relative; height: .375rem; margin: -.25rem .5rem 0 }
.pins span { position: absolute; translate: -50%; border: .25rem solid transparent; border-top: 0; border-bottom: .375rem solid var(--muted-foreground) }
.pins .current { border-bottom-color: var(--primary-text) }

.bookmarks { display: flex; flex-wrap: wrap; justify-content: center; gap: .125rem; margin-top: .375rem }
.bookmarks button { display: grid; gap: 0; height: auto; padding: .25rem .375rem }

.viewpoint { display: flex; gap: .5rem; align-items: center; justify-content: center; white-space: nowrap; font-weight: 400; color: var(--muted-foreground) }
.viewpoint select { width: auto; min-width: 0 }
