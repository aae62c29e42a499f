.fixtures { display: grid; gap: 4px; outline: none }
.listing { display: grid; grid-template-columns: minmax(0, 1fr) auto; gap: 4px }
.copy { display: grid; place-content: center; justify-items: center; gap: 2px; width: 2.9rem; border-radius: 4px; background: var(--panel); color: var(--pale); font-size: 0.75rem }
.fixture, .summary { display: flex; align-items: center; gap: 0.7rem; padding: 0 0.8rem 0 0.3rem; border-radius: 4px; background: var(--panel); text-align: left }
.fixture:hover, .copy:hover { background: #22406b }
[aria-current="true"] { box-shadow: inset 0 0 0 2px var(--gold) }
.fixture span, .summary span { display: grid; flex: 1 }
small { color: var(--pale) }
.thumbnail { flex: none; width: min(9.5rem, 24vw); height: 4rem }

h3 { display: flex; align-items: baseline; justify-content: space-between; font-size: 1.2rem; font-style: italic; font-weight: 900; text-transform: uppercase }
h3 small { font-size: 0.8rem; font-style: normal; font-weight: 400; text-transform: none }
.kept { border-radius: 4px; background: var(--panel) }
.summary { padding-block: 0.3rem; background: none }
.summary span { justify-items: start; gap: 2px; overflow-wrap: anywhere }
.summary b { white-space: pre-wrap }
.deeds { display: flex; flex-wrap: wrap; justify-content: end; gap: 2px; padding: 0 0.4rem 0.4rem }
.unsaved { padding: 0.4rem 0.8rem; border-left: 4px solid var(--red); border-radius: 4px; background: var(--panel) }
.damaged { display: flex; align-items: center; justify-content: space-between; margin: 0; padding: 0.4rem 0.4rem 0.4rem 0.8rem; border-radius: 4px; background: var(--panel); color: var(--pale) }

@media (max-width: 499px) {
  .fixtures { margin-inline: -0.9rem }
  .fixture, .summary { gap: 0.3rem; padding-right: 0.3rem; font-size: 0.85rem; overflow-wrap: anywhere }
  .thumbnail { width: calc(42vw - 5.8rem) }
  .best { flex: none; width: 2.3rem; font-size: 0.7rem; text-align: center }
  .deeds button { flex: auto; padding-inline: 0 }
  .deeds :global(svg) { display: none }
}
@media (max-width: 359px) {
  .thumbnail { width: 0 }
}
