.ticker { display: flex; flex: 1; align-items: baseline; gap: 0.7rem; min-width: 0; margin: 0 0 0 0.9rem; font-size: 0.85rem; white-space: nowrap }
b { padding: 0.1rem 0.45rem; border-radius: 3px; background: #31507c; font-size: 0.7rem; letter-spacing: 0.08em; text-transform: uppercase }
.live { background: var(--red) }
span { overflow: hidden; color: var(--pale); text-overflow: ellipsis }

@media (max-width: 900px) {
  strong, span { display: none }
}
@media (max-width: 440px) {
  .ticker { display: none }
}
