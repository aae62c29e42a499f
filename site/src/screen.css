.screen { position: relative; overflow: clip; min-height: 0; user-select: none; container-type: size }

/* Where she's drawn in the frame. These change all the time, so the drawing doesn't inherit them. */
@property --ewe-x { syntax: "<number>"; inherits: false; initial-value: 0 }
@property --ewe-y { syntax: "<number>"; inherits: false; initial-value: 0 }

/* How much has to be in view on each side of her. */
@property --reach-left { syntax: "<number>"; inherits: false; initial-value: 0 }
@property --reach-right { syntax: "<number>"; inherits: false; initial-value: 0 }

/* --unit is the size of one of the drawing's units. It keeps squares big enough to tap, and if the
   farm is then too wide, the scene pans with her, and moves aside or pulls back to show a warning.
   A close-up zooms in on her, so she stays put.
   Only the top of the frame, which is empty sky, may go behind the captions. */
.scene {
  --least-unit: 0.66px;
  --empty-sky: 80;
  --captions-height: 5.8rem;
  --unit: min(
    max(100cqw / var(--frame-width), var(--least-unit)),
    100cqw / (var(--reach-left) + var(--reach-right)),
    100cqh / var(--frame-height),
    (100cqh - var(--captions-height)) / (var(--frame-height) - var(--empty-sky))
  );
  --drawn-width: calc(var(--frame-width) * var(--unit));
  --width: max(100cqw, var(--drawn-width));
  --her-place: clamp(var(--reach-left) * var(--unit), 50cqw, 100cqw - var(--reach-right) * var(--unit));
  position: absolute;
  bottom: 0;
  width: var(--width);
  max-width: none;
  height: calc(var(--frame-height) * var(--unit));
  translate: clamp(100cqw - var(--width), var(--her-place) - var(--ewe-x) * var(--unit), 0px);
  transform-origin: calc(50% - var(--drawn-width) / 2 + var(--ewe-x) * var(--unit)) calc(var(--ewe-y) * var(--unit));
  transition: scale 0.9s, --reach-left 0.3s, --reach-right 0.3s;
  touch-action: manipulation;
}
.ewe { pointer-events: none }
.wide-shot .scene { --least-unit: 0px }
.lens { position: absolute; top: 4.1rem; left: 0.5rem; border: 0; background: var(--navy) }
.lens[aria-pressed="true"] { background: var(--gold); color: var(--navy) }

@media (min-width: 700px) {
  .close-up { scale: 1.35 }
  .scene { --least-unit: 0px }
  .lens { display: none }
}
@media (min-width: 700px) and (min-height: 521px) {
  .scene { --captions-height: 5rem }
}

/* A review is watched on old tape: gray and lined, with a band of noise that rolls up it. */
.videotape {
  position: absolute;
  inset: 0;
  background:
    linear-gradient(transparent, rgb(255 255 255 / 0.3), transparent) 0 110% / 100% 9% no-repeat,
    repeating-linear-gradient(rgb(0 0 0 / 0.18) 0 2px, transparent 2px 5px);
  backdrop-filter: grayscale(0.85);
  box-shadow: inset 0 0 9rem rgb(0 0 0 / 0.8);
  animation: tracking 1.3s linear infinite;
  pointer-events: none;
}

@keyframes tracking { to { background-position: 0 -10%, 0 0 } }
