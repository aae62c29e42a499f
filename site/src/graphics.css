.scoreboard {
  position: absolute;
  top: 0.9rem;
  left: 1rem;
  overflow: hidden;
  border-radius: 4px;
  background: rgb(12 26 48 / 0.92);
  box-shadow: 0 2px 10px rgb(0 0 0 / 0.3);
  pointer-events: none;
}
.billing { display: flex }
.billing button { flex: none; padding: 0 0.7rem; border-radius: 0; background: var(--gold); color: var(--navy); font-size: 0.8rem; font-weight: 800; text-decoration: underline; outline-offset: -3px; pointer-events: auto }
h2 { flex: auto; margin: 0; padding: 0.25rem 0.8rem; background: #f7f1e3; color: var(--navy); font-size: 0.85rem; font-weight: 500 }
h2 b { margin-right: 0.3em; font-weight: 800; text-transform: uppercase }
dl { display: flex; gap: 1.1rem; margin: 0; padding: 0.2rem 0.8rem 0.1rem }
dl div { display: flex; align-items: baseline; gap: 0.4rem }
dt { color: var(--pale); font-size: 0.68rem; letter-spacing: 0.06em; text-transform: uppercase }
dd { margin: 0; font-size: 1.25rem; font-weight: 800; font-variant-numeric: tabular-nums }
.meter { height: 4px; background: #8fcb4a; transition: width 0.3s }

.speed-gun {
  position: absolute;
  top: 0.9rem;
  right: 1rem;
  margin: 0;
  padding: 0.3rem 0.9rem;
  border-radius: 4px;
  background: var(--gold);
  color: var(--navy);
  font-style: italic;
  font-weight: 700;
  box-shadow: 0 2px 10px rgb(0 0 0 / 0.3);
  animation: fly-in 0.25s ease-out;
  pointer-events: none;
}
.speed-gun small { display: block; color: inherit; font-size: 0.68rem; text-transform: uppercase }
.speed-gun b { font-size: 2.3rem; font-weight: 900; line-height: 1 }

@keyframes fly-in { from { transform: translateX(130%) } }

.banner {
  position: absolute;
  inset: auto 0 0.3rem;
  display: flex;
  width: fit-content;
  margin: 0 auto;
  overflow: hidden;
  border-radius: 4px;
  background: #f7f1e3;
  color: var(--navy);
  font-size: clamp(0.8rem, 2.4vw, 1.25rem);
  font-weight: 700;
  white-space: nowrap;
  box-shadow: 0 3px 18px rgb(0 0 0 / 0.55);
}
.banner > * { height: auto; min-height: 0; padding: 0.55em 0.9em }
.banner b { background: var(--gold); font-weight: 900; letter-spacing: 0.05em; text-transform: uppercase }
.banner button { border: 0; border-radius: 0; background: none; color: inherit; font: inherit; text-decoration: underline; outline-offset: -4px }
.banner button:hover { background: var(--gold) }
.banner .call { background: var(--gold); font-weight: 900 }
.solemn b { background: #15151a; color: white }
.grave b { background: var(--red); color: white }

/* On a phone, the captions keep to the edges, to leave room for the roofs. */
@media (max-width: 699px), (max-height: 520px) {
  .scoreboard { inset: 0 0 auto; border-radius: 0 }
  h2 { overflow: hidden; font-size: 0.78rem; text-overflow: ellipsis; white-space: nowrap }
  dl { justify-content: space-between; gap: 0 }
  dt { letter-spacing: 0 }
  .speed-gun { top: 4.1rem; right: 0.5rem; padding: 0 0.5rem }
  .speed-gun small { display: inline; margin-right: 0.4rem }
  .speed-gun b { font-size: 1.25rem }
  .banner { bottom: 0; font-size: clamp(min(0.8rem, 4cqw), 2.4cqw, 1.25rem) }
  .banner > * { padding: 0.4em 0.6em }
}

/* The banner keeps to one line, since a second would cover the roofs. */
@media (max-width: 460px), (max-height: 520px) and (max-width: 770px) {
  .call + button .rest { display: none }
}
