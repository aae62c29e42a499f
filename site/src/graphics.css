.scoreboard {
  position: absolute;
  top: 0.9rem;
  left: 1rem;
  overflow: hidden;
  border-radius: 4px;
  background: rgb(12 26 48 / 0.92);
  box-shadow: 0 2px 10px rgb(0 0 0 / 0.3);
  pointer-events: none;
}
h2 { margin: 0; padding: 0.25rem 0.8rem; background: #f7f1e3; color: var(--navy); font-size: 0.85rem; font-weight: 500 }
h2 b { margin-right: 0.3em; font-weight: 800; text-transform: uppercase }
dl { display: flex; gap: 1.1rem; margin: 0; padding: 0.2rem 0.8rem 0.1rem }
dl div { display: flex; align-items: baseline; gap: 0.4rem }
dt { color: var(--pale); font-size: 0.68rem; letter-spacing: 0.06em; text-transform: uppercase }
dd { margin: 0; font-size: 1.25rem; font-weight: 800; font-variant-numeric: tabular-nums }
.meter { height: 4px; background: #8fcb4a; transition: width 0.3s }
