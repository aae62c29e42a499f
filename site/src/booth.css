.booth { display: grid; gap: 0.5rem }
.remark { display: grid; grid-template-columns: 3.1rem 1fr; align-items: center; gap: 0.75rem }
p { margin: 0 }
.speaker { color: var(--gold); font-size: 0.72rem; font-weight: 800; letter-spacing: 0.06em; text-transform: uppercase }
.speaker i { color: var(--pale); font-weight: 400; letter-spacing: 0; text-transform: none }
.words { font: 1.15rem/1.25 Georgia, "Liberation Serif", serif; overflow-wrap: anywhere; animation: murmur 0.25s }

@keyframes murmur { from { opacity: 0.2 } }

/* There's room for the longest line, so that the picture doesn't jump as they talk. */
@media (max-width: 1000px) {
  .remark { grid-template-columns: 2.6rem 1fr; min-height: 4.7rem }
  .booth { gap: 0 }
  .words { font-size: 0.95rem }
}

@media (max-height: 520px) and (min-width: 560px) {
  .booth { gap: 0.2rem }
  .remark { grid-template-columns: 2rem 1fr; gap: 0.5rem; min-height: 20vh }
  .words { font-size: clamp(0.78rem, 3.8vh, 0.95rem); line-height: 1.15 }
}
