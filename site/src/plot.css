.plot { position: relative; grid-area: plot; overflow: clip; user-select: none }
.scroller { position: absolute; inset: 0; display: flex; overflow: auto hidden; container-type: size; scrollbar-width: thin }

/* As on television, the squares stay big enough to tap. A farm that's then too wide is scrolled. */
.site {
  --unit: min(
    max(100cqw / var(--frame-width), 0.56px),
    (100cqh - 2.6rem) / var(--frame-height),
    1.5px
  );
  flex: none;
  width: calc(var(--frame-width) * var(--unit));
  max-width: none;
  height: calc(var(--frame-height) * var(--unit));
  margin: auto auto min(12cqh, 100cqh - 2.6rem - var(--frame-height) * var(--unit));
  touch-action: manipulation;
}
.drawing { pointer-events: none }
.ring { fill: none; stroke: #ff2635; stroke-width: 5; filter: drop-shadow(0 0 2px white) drop-shadow(0 0 1px white) }
.spot { fill: transparent; outline: none; stroke-linejoin: round; cursor: pointer; -webkit-tap-highlight-color: transparent }
.spot:focus-visible { fill: rgb(255 255 255 / 0.2); stroke: var(--gold); stroke-width: 5 }

@media (hover: hover) {
  .spot:hover { fill: rgb(255 255 255 / 0.3) }
}
