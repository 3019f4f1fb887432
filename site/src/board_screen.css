.board { display: grid; gap: 1.25rem; width: min(100%, 34rem); margin-inline: auto; padding: 1.75rem 1.25rem }
h1 { font: 500 .8rem var(--font-sans); letter-spacing: .12em; text-transform: uppercase; text-align: center; color: var(--muted-foreground) }

.standings { margin: 0; padding: 0; list-style: none }

/* Rows keep one height whatever they say, so that the date control stays under the pointer. */
li { display: flex; gap: 1rem; align-items: center; justify-content: space-between; height: 4.5rem; border-bottom: 1px solid var(--border) }
li > div { min-width: 0; font: 1.5rem/1.25 var(--font-heading) }
small { display: block; padding-inline-start: 1.65rem; font: .8rem/1.3 var(--font-sans); color: var(--muted-foreground) }
strong { font: 400 3.4rem/1 var(--font-heading); font-variant-numeric: lining-nums tabular-nums }
