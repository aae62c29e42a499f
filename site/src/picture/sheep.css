.wool, .forelock { fill: #fffaf0 }
.outlined { stroke: #3a2f2b; stroke-width: 3 }
.face { fill: #2f2724; stroke: #fffaf0; stroke-width: 0.8 }
.eye { fill: white }
.pupil { fill: #111 }
.bib { fill: var(--red) }
.number { stroke: white; stroke-width: 3 }
.legs path { stroke: #1d1715; stroke-width: 4; stroke-linecap: round }
.hind { transform-origin: -10px -12px }
.fore { transform-origin: 10px -12px }
.head { transform-origin: 14px -28px }

.standing .head { animation: ruminate 1.1s ease-in-out infinite alternate }
.walking .hind { animation: stride 0.11s linear infinite alternate }
.walking .fore { animation: stride 0.11s linear infinite alternate-reverse }
.chewing .head { transform: translateY(9px) rotate(38deg) }
.sliding { transform: translateY(4px) }
.sliding .hind { transform: rotate(62deg) scaleY(1.3) }
.sliding .fore { transform: rotate(-62deg) scaleY(1.3) }
.sliding .head { transform: rotate(-24deg) }
.sliding .eye, .upended .eye { stroke: white; stroke-width: 2 }
.clod { fill: #3d2718; animation: spatter 0.33s ease-out infinite }
.upended { transform: translateY(-38px) scaleY(-1) }
.upended .legs path, .carried .legs path { animation: stride 0.25s linear infinite alternate }
.cheering { animation: hop 0.32s ease-out infinite alternate }

.ram .wool { fill: #8d8f9c }
.horn { fill: none; stroke: #f0d9a4; stroke-width: 4; stroke-linecap: round }
.lid, .snore { fill: none; stroke: white; stroke-width: 1.5; stroke-linejoin: round }
.snore { animation: snore 2.4s ease-out infinite }

@keyframes ruminate { to { transform: rotate(6deg) } }
@keyframes stride { from { transform: rotate(-22deg) } to { transform: rotate(22deg) } }
@keyframes hop { to { transform: translateY(-16px) rotate(-8deg) } }
@keyframes snore { to { transform: translate(7px, -14px); opacity: 0 } }
@keyframes spatter { to { transform: translate(-42px, -16px); opacity: 0.2 } }
