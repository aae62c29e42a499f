path { stroke-linecap: round; stroke-linejoin: round }
.ground { stroke: rgb(30 22 12 / 0.45); stroke-width: 1.5 }
.swatch { width: min(2.6rem, 76%); height: auto }

.grass .ground { fill: #6fb53c }
.grass.shaded .ground { fill: #4f9a35 }
.grass.level .ground { fill: #8fcb4a }
.blades { fill: none; stroke: #c3ec7a; stroke-width: 2 }
.shaded .blades { stroke: #92d05a }
.level .blades { stroke: #4f9a35 }

.mud .ground { fill: #7a5236 }
.mud.shaded .ground { fill: #5e3d29 }
.shine { stroke: rgb(225 240 255 / 0.36); stroke-width: 2.4 }
.dry .ground { fill: #b48d5c }
.stubble { stroke: #7a5a36; stroke-width: 2.2 }

.path .ground { fill: #70747a }
.stones { stroke: #aab0b3; stroke-width: 12 }
.water .ground { fill: #3b9bd6; stroke: #3b9bd6 }
.ripples {
  stroke: #d3f0ff;
  stroke-width: 2.2;
  stroke-dasharray: 9 15;
  animation: flow 1.2s linear infinite;
}

.stack, .side, .cap { stroke: #33201a; stroke-width: 1.5 }
.stack { fill: #c4553c }
.side { fill: #8f3a29 }
.mortar { stroke: #ecc7b0; stroke-width: 1 }
.cap { fill: #e3ddd2 }
.flue { fill: #1b1514 }
.smoke { fill: white; opacity: 0.4; animation: smoke 3s linear infinite }

.buttercup { animation: nod 1.8s ease-in-out infinite alternate }
.stem { fill: none; stroke: #25601f; stroke-width: 3 }
.petal { fill: #ffdf2b; stroke: #b98200; stroke-width: 1 }
.heart { fill: #f08a00 }

@keyframes flow { to { stroke-dashoffset: -24 } }
@keyframes smoke { to { transform: translate(12px, 0) scale(2); opacity: 0 } }
@keyframes nod { from { transform: rotate(-5deg) } to { transform: rotate(6deg) } }
