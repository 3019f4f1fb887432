.atlas { display: grid; gap: 1.5rem 3rem; grid-template-columns: repeat(auto-fit, minmax(min(100%, 24rem), 1fr)); align-items: start }
.places { display: grid; gap: 1.5rem; margin: 0; padding: 0; list-style: none }
li { display: grid; gap: .5rem }
li > header { display: flex; flex-wrap: wrap; gap: 0 .75rem; align-items: baseline; margin: 0 }
small, dd { color: var(--muted-foreground) }

/* The strip runs from the story's first day to its last, with a line at the chosen one. */
.reigns { position: relative; display: flex; height: .625rem }
.reigns span { flex: var(--days) 0 0; background: var(--faction) }
.reigns i { position: absolute; inset-block: -.25rem; width: 2px; translate: -50%; background: var(--foreground) }

.contenders { display: flex; flex-wrap: wrap; gap: 0 1.25rem; margin: 0 }
.factions { display: grid; gap: 1rem 2rem; grid-template-columns: repeat(auto-fill, minmax(min(100%, 18rem), 1fr)) }
.months { display: grid; gap: 1rem; grid-template-columns: repeat(auto-fill, minmax(7.5rem, 1fr)) }
dt { font: 1.1rem var(--font-heading); color: var(--foreground) }
li h2, dd { margin: 0 }
