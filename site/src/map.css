svg { width: 100%; border: 1px solid var(--border); border-radius: var(--radius) }
.sea { fill: light-dark(#e6ebec, #171d21) }
polygon { fill: color-mix(in oklab, var(--faction) 38%, var(--card)); stroke: var(--background); stroke-width: 4; stroke-linejoin: round; transition: fill .25s }
.of-nobody polygon { fill: var(--faction) }
text { fill: var(--foreground); font-size: 17px; text-anchor: middle }
.place { font: 700 19px var(--font-heading) }
.sea-name { fill: var(--muted-foreground); font: italic 18px var(--font-heading) }
