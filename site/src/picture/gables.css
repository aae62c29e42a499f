.peat { fill: #6b5a3e }
.joints { fill: none; stroke: #4a3c28; stroke-width: 1.3 }
.wall { stroke: #33271a; stroke-width: 3; stroke-linejoin: round }
.seam { stroke: rgb(0 0 0 / 0.2); stroke-width: 1.5 }

.paint-0 { --timber: #b5382e; --door: #24403a }
.paint-1 { --timber: #2c2d33; --door: #b5382e }
.paint-2 { --timber: #dfa93b; --door: #2a5580 }
.timber { fill: var(--timber) }
.bargeboard { fill: none; stroke: #f7f1e3; stroke-width: 17; stroke-linejoin: round }
.height { fill: #3a2f2b; font: 800 14px var(--font-sans); text-anchor: middle }
.door { fill: var(--door); stroke: #f7f1e3; stroke-width: 3 }
.knob { fill: #f7f1e3 }
.pane { fill: var(--window); stroke: #f7f1e3; stroke-width: 2.6 }

.fall { fill: #5db4e6 }
.foam { fill: #eefaff }
.spray {
  stroke: #eefaff;
  stroke-width: 2.5;
  stroke-linecap: round;
  stroke-dasharray: 14 16;
  animation: fall 0.5s linear infinite;
}

.hay { fill: #dbb54f; stroke: #8c6b22; stroke-width: 1.5; stroke-linejoin: round }
.top { fill: #efd275 }
.far-side { fill: #b8923a }
.twine { stroke-width: 1 }

@keyframes fall { to { stroke-dashoffset: -30 } }
