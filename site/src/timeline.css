/* A reversed row starts out scrolled to its end, which is the present. */
.timeline { display: flex; flex-direction: row-reverse; overflow-x: auto }
.sheet { flex: 1 0 auto }

.lane { display: grid; grid-template-columns: 7rem 1fr }
strong { position: sticky; left: 0; z-index: 1; align-content: center; overflow: hidden; padding-inline-end: .5rem; background: var(--background); font: 1rem var(--font-heading); text-overflow: ellipsis; white-space: nowrap }

.months { display: grid; grid-auto-flow: column; grid-auto-columns: 1fr; margin-bottom: .375rem }
.months span { padding: .25rem .5rem; border-bottom: 3px solid var(--season); border-inline-start: 1px solid var(--border); font-size: .8rem; color: var(--muted-foreground) }
.spring { --season: #9dbb84 }
.summer { --season: #dfc06a }
.autumn { --season: #cf8f62 }
.winter { --season: #93aec9 }

.track { position: relative; height: 2.25rem }
hr { position: absolute; top: 50%; margin: 0; border: 0; border-top: 1px solid var(--border) }
a { position: absolute; inset-block: .375rem; display: grid; place-content: center; min-width: .5rem; overflow: hidden; border-radius: 3px; box-shadow: 0 0 0 1px var(--background); background: var(--primary-text); color: var(--background); font-size: .75rem; text-decoration: none }
a:hover, a:focus-visible { background: var(--foreground) }
