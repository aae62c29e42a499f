svg { flex: none; width: 2.2em }
.ribbon { fill: none; stroke: #2a6fd0; stroke-width: 10 }
.white { stroke: white; stroke-width: 4.5 }
.red { stroke: var(--red); stroke-width: 2.2 }
circle { fill: #8fcb4a; stroke: rgb(255 255 255 / 0.55); stroke-width: 3 }
.gold circle { fill: var(--gold) }
.silver circle { fill: #ccd4de }
.bronze circle { fill: #d88f52 }
text { fill: var(--navy); font: 900 18px var(--font-sans); text-anchor: middle }
