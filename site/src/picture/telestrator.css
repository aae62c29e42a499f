.scribbles { pointer-events: none; filter: drop-shadow(0 1px 1.5px rgb(0 0 0 / 0.7)) }
path {
  fill: none;
  stroke: #fff12e;
  stroke-width: 4.5;
  stroke-linecap: round;
  stroke-linejoin: round;
  stroke-dasharray: 1 2;
  animation: scribble 0.35s ease-out backwards;
}
.barbs { animation-delay: 0.35s; animation-duration: 0.15s }
.loop { animation-delay: 0.5s }
text {
  fill: #fff12e;
  stroke: #1c2412;
  stroke-width: 4;
  stroke-linejoin: round;
  paint-order: stroke;
  font: italic 700 23px "Marker Felt", "Segoe Print", "Comic Sans MS", sans-serif;
  text-anchor: middle;
}

@keyframes scribble { from { stroke-dashoffset: 1.1 } }
