.layer { pointer-events: none; stroke-linecap: round; stroke-linejoin: round }
.trousers { stroke: #27405f; stroke-width: 10 }
.boot { fill: none; stroke: #15201a; stroke-width: 10 }
.sweater { fill: #565a66; stroke: #2b2321; stroke-width: 1.5 }
.sleeve { fill: none; stroke: #454954; stroke-width: 11 }
.yoke { fill: none; stroke: #f7f1e3; stroke-width: 2.5 }
.skin { fill: #f3c9a8 }
.beard { fill: #dfe2e8 }
.eye { fill: #2b2321 }
.cap { fill: #8a6234; stroke: #2b2321 }

.leg { transform-origin: 0 -40px }
.striding .leg { animation: trudge 0.22s linear infinite alternate }
.striding .other { animation-direction: alternate-reverse }

@keyframes trudge { from { transform: rotate(-18deg) } to { transform: rotate(18deg) } }
