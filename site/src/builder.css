.builder {
  display: grid;
  grid-area: 2 / 1 / -1 / -1;
  grid-template: "plot fields" minmax(0, 1fr) "paints fields" auto "report fields" auto / minmax(0, 1fr) 20rem;
}
aside { grid-area: fields; overflow-y: auto; padding: 0.8rem 1rem; border-left: 1px solid #31507c; contain: size }
h2 { margin: 0 0 0.6rem; font-size: 1.3rem; font-style: italic; font-weight: 900; text-transform: uppercase }
p { margin: 0 }

.overlay { position: absolute; inset: 0.5rem 0.5rem auto; display: flex; align-items: center; gap: 4px; pointer-events: none }
.overlay button { border: 0; background: var(--navy); pointer-events: auto }
.overlay button:hover:enabled { background: #22406b }
.tally { margin-right: auto; padding: 0.15rem 0.6rem; border-radius: 4px; background: rgb(12 26 48 / 0.92); white-space: nowrap }
.tally span { font-size: 0.68rem; text-transform: uppercase; opacity: 0.85 }
.tally b { font-weight: 800; font-variant-numeric: tabular-nums }
.tally.over { background: var(--red) }
.caution { position: absolute; inset: auto 0 0; padding: 0.1rem; background: rgb(12 26 48 / 0.92); color: var(--gold); font-size: 0.75rem; text-align: center; pointer-events: none }

.paints { grid-area: paints; padding: 0.5rem 0.5rem 0.3rem; border-top: 3px solid var(--gold) }
.brushes { display: grid; grid-template-columns: repeat(8, minmax(0, 5.6rem)); justify-content: center; gap: 4px }
.brushes button { position: relative; display: grid; justify-items: center; gap: 0; padding: 0.3rem 0 0.2rem; border-radius: 4px; background: var(--panel); font-size: 0.8rem; touch-action: manipulation }
.brushes button:hover { background: #22406b }
.brushes button[aria-pressed="true"] { background: #22406b; color: var(--gold); box-shadow: inset 0 0 0 2px var(--gold) }
kbd { position: absolute; top: 0.2rem; left: 0.35rem; min-width: 0; padding: 0; border: 0; background: none; color: var(--pale); font-size: 0.7rem }
.advice { margin-top: 0.3rem; color: var(--pale); font-size: 0.8rem; text-align: center }
.misplaced { color: var(--gold) }

.report { display: grid; grid-area: report; grid-template-columns: minmax(0, 1fr) auto; align-items: center; gap: 0.3rem 1rem; padding: 0.3rem 1rem; border-top: 1px solid #31507c }
.deeds { display: flex; gap: 4px }
.deeds button { flex: auto; min-height: 2.5rem; border-color: #31507c; background: var(--panel) }
.deeds button:hover:enabled { background: #22406b }
.deeds .play { border: 0; background: var(--gold); color: var(--navy); font-weight: 800 }
.deeds .play:hover:enabled { background: #ffe680 }

@media (max-width: 899px), (max-height: 520px) {
  kbd, .advice span { display: none }
  .brushes { gap: 2px }
  .brushes button { font-size: clamp(0.5rem, 2.4vw, 0.7rem) }
  .paints { padding-inline: 0.2rem }
}

@media (max-width: 374px) {
  .overlay :global(svg) { display: none }
}

/* In an upright window, the fields go below. */
@media (max-width: 899px) and (min-height: 521px), (max-width: 559px) {
  .builder { grid-template: "plot" minmax(clamp(18rem, 100svh - 21rem, 27rem), 1fr) "paints" auto "report" auto "fields" auto / minmax(0, 1fr) }
  aside { border: 0; contain: none }
  .report { grid-template-columns: minmax(0, 1fr) }
}

/* On a phone on its side, the inspector moves over, to leave the farm its height. */
@media (max-height: 520px) and (min-width: 560px) {
  .builder { grid-template: "plot report" minmax(9.6rem, auto) "plot fields" minmax(0, 1fr) "paints fields" auto / minmax(0, 1fr) 18rem }
  .report { grid-template-columns: minmax(0, 1fr); padding: 0 0.6rem 0.4rem; border: 0 }
  aside { padding: 0.5rem 0.6rem; border: 0; border-top: 1px solid #31507c }
  h2 { display: none }
  .paints { padding-block: 0.2rem 0 }
  .advice { margin: 0; font-size: 0.72rem }
}
