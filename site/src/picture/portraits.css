svg { width: 100%; border-radius: 50%; background: #3b5f92 }
.sweater { fill: #5a504c }
.yoke { fill: none; stroke: #f7f1e3; stroke-width: 2.5 }
.skin { fill: #f3c9a8 }
.ginger { fill: #c8702f }
.silver { fill: #dfe2e8 }
.hard-hat { fill: var(--gold); stroke: #b98200; stroke-linejoin: round }
.ink { fill: #2b2321 }
.line, .pads { fill: none; stroke: #2b2321; stroke-width: 1.5; stroke-linecap: round }
.pads { stroke-width: 5.5 }
