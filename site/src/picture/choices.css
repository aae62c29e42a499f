.choices { transition: opacity 0.15s }
.faded { opacity: 0; transition: none }
.choice { cursor: pointer; -webkit-tap-highlight-color: transparent }
.target { fill: transparent }
.disc { fill: rgb(12 26 48 / 0.7) }
.chevron { fill: none; stroke: white; stroke-width: 2.6; stroke-linecap: round; stroke-linejoin: round }

.forecast { fill: none; stroke: white; stroke-width: 3; stroke-linecap: round; opacity: 0.9; pointer-events: none }
.forecast path { stroke-width: 4.5; stroke-dasharray: 0.1 10 }
.forecast.crash { stroke: #ffb0b0 }
.forecast.crash circle { fill: rgb(255 255 255 / 0.4); stroke: #ff2635; stroke-width: 5; filter: drop-shadow(0 0 2px white) drop-shadow(0 0 1px white) }

@media (hover: hover) {
  .choice:hover .target { fill: rgb(255 255 255 / 0.25) }

  /* Pointing at one step dims the other steps' lines. */
  .left:hover ~ .forecast:not(.left),
  .right:hover ~ .forecast:not(.right),
  .up:hover ~ .forecast:not(.up),
  .down:hover ~ .forecast:not(.down) { opacity: 0.55 }
}
