.specification { display: grid; align-content: start; gap: 0.8rem }
label { gap: 0 }
.heading { display: flex; justify-content: space-between; margin: 0 0 0.25rem; color: var(--gold); font-size: 0.72rem; font-weight: 800; letter-spacing: 0.06em; text-transform: uppercase }
.heading small { color: var(--pale); font-size: inherit; font-weight: 400; letter-spacing: 0; text-transform: none }
input { background: var(--panel); font-size: 1rem }
.fault { margin-top: 0.2rem; color: #ffb0b0 }

.weathers { display: grid; grid-template-columns: repeat(5, minmax(0, 1fr)); gap: 4px }
.weathers button { display: grid; grid-template-columns: 100%; gap: 2px; padding: 3px; border-radius: 4px; background: var(--panel); font-size: 0.68rem; text-align: center; text-transform: capitalize }
.weathers button[aria-pressed="true"] { color: var(--gold); box-shadow: inset 0 0 0 2px var(--gold) }
.weathers i {
  height: 1.9rem;
  border-radius: 2px;
  background:
    radial-gradient(circle at 72% 30%, var(--sun) 4px, transparent 5px),
    linear-gradient(var(--sky), var(--horizon) 62%, var(--far) 62% 76%, var(--field) 76%);
}
.aurora i { background: linear-gradient(var(--sky), #2fae84 38%, var(--horizon) 62%, var(--far) 62% 76%, var(--field) 76%) }

.shape { display: grid; gap: 4px; outline: none }
.measure { display: grid; grid-template-columns: 1fr 2.5rem 3.8rem 2.5rem 2.5rem; align-items: center; gap: 4px }
.measure b { text-align: center }
.shape button { min-height: 2.2rem; padding: 0; border-color: #31507c; background: var(--panel); touch-action: manipulation }
.specification button:hover:enabled { background: #22406b }
