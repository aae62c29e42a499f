b { color: var(--gold); overflow-wrap: anywhere }
textarea { background: var(--panel); font: 0.8rem/1.4 ui-monospace, monospace; word-break: break-all; resize: none }
footer { display: flex; flex-wrap: wrap; align-items: center; justify-content: end; gap: 0.5rem }
footer p { flex: 1 0 16rem; margin: 0; color: var(--pale) }
