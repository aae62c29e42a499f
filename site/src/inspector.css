/* There's room for his longest finding, so that the farm doesn't jump under the brush. */
.inspector { display: grid; grid-template-columns: 3.1rem 1fr; align-items: center; gap: 0.75rem; min-height: 4.9rem }
p { margin: 0 }
.speaker { color: var(--gold); font-size: 0.72rem; font-weight: 800; letter-spacing: 0.06em; text-transform: uppercase }
.finding { margin-top: 0.25rem; font: 1.15rem/1.25 Georgia, "Liberation Serif", serif }

.stamp { display: inline-block; padding: 0.05rem 0.45rem; border-radius: 3px; background: var(--gold); color: var(--navy); font-size: 0.8rem; font-weight: 800; letter-spacing: 0; text-transform: none; white-space: nowrap }
.approved { background: #8fcb4a }
.condemned { background: var(--red); color: white }
.pending { background: #31507c; color: white }

@media (max-width: 1100px), (max-height: 520px) {
  .inspector { grid-template-columns: 2.6rem 1fr }
  .finding { font-size: 0.95rem }
}
