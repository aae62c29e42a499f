.controls { display: flex; align-items: center; justify-content: space-between; gap: 1.2rem }
button { border-color: #31507c; background: var(--panel); touch-action: manipulation }
button:hover:enabled { background: #22406b }
.actions { display: grid; gap: 4px; width: 11rem }
.actions button { justify-content: start; min-height: 2rem; padding-block: 0 }
.pad { display: grid; grid-template: ". up ." 3rem "left down right" 3rem / 3rem 3rem 3rem; gap: 4px }
.pad button { height: 100%; padding: 0; font-size: 1.3rem }
.up { grid-area: up }
.left { grid-area: left }
.down { grid-area: down }
.right { grid-area: right }

@media (max-width: 374px), (max-height: 520px) and (min-width: 560px) {
  .controls { gap: 4px }
  .actions { width: auto }
  .actions button { padding-inline: 0.4rem; font-size: 0.8rem }
  .pad { grid-template-columns: repeat(3, 2.6rem) }
}
