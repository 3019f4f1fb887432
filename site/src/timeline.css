/* A reversed row starts out scrolled to its end, which is the present. */
.timeline { display: flex; flex-direction: row-reverse; overflow-x: auto; container-type: inline-size }

/* The padding is for the number of a session on the very last day. */
.sheet { flex: 1 0 auto; box-sizing: content-box; padding-inline-end: 1.5rem }

/* With this margin, scrolling to a date brings it near the end, after what led up to it. */
#own-date { position: absolute; scroll-margin-inline-start: calc(100cqw - 4rem) }

.lane { display: grid; grid-template-columns: 7rem 1fr }
strong { position: sticky; left: 0; z-index: 1; align-content: center; overflow: hidden; padding-inline-end: .5rem; background: var(--background); font: 1rem var(--font-heading); text-overflow: ellipsis; white-space: nowrap }

.months { position: relative; display: grid; grid-auto-flow: column; grid-auto-columns: 1fr; margin-bottom: .375rem }
.months span { padding: .25rem .5rem; border-bottom: 3px solid var(--season); border-inline-start: 1px solid var(--border); font-size: .8rem; color: var(--muted-foreground) }
.spring { --season: #9dbb84 }
.summer { --season: #dfc06a }
.autumn { --season: #cf8f62 }
.winter { --season: #93aec9 }

.track { position: relative; height: 2.25rem }
.track + .track { margin-top: -.625rem }
hr { position: absolute; top: 50%; margin: 0; border: 0; border-top: 1px solid var(--border) }
a { position: absolute; inset-block: .375rem; display: grid; place-content: center; min-width: max-content; padding-inline: 1px; border-radius: 3px; box-shadow: 0 0 0 1px var(--background); background: var(--primary-text); color: var(--background); font-size: .75rem; text-decoration: none }
a:hover, a:focus-visible { background: var(--foreground) }
