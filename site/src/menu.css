nav { display: flex }
header { display: flex; align-items: center; justify-content: space-between }
.fixtures { display: grid; gap: 4px }
.listing { display: grid; grid-template-columns: minmax(0, 1fr) auto; gap: 4px }
.copy { display: grid; place-content: center; justify-items: center; gap: 2px; width: 2.9rem; border-radius: 4px; background: var(--panel); color: var(--pale); font-size: 0.75rem }
.fixture { display: flex; align-items: center; gap: 0.7rem; padding: 0 0.8rem 0 0.3rem; border-radius: 4px; background: var(--panel); text-align: left }
.fixture:hover, .copy:hover { background: #22406b }
.fixture[aria-current="true"] { box-shadow: inset 0 0 0 2px var(--gold) }
.fixture span { display: grid; flex: 1 }
.fixture small { color: var(--pale) }
.thumbnail { flex: none; width: min(9.5rem, 24vw); height: 4rem }
.laws { display: grid; gap: 0.45rem; padding-left: 1.3rem }
.laws b { color: var(--gold) }

@media (max-width: 699px) {
  nav span { display: none }
  nav button { padding-inline: 0.55rem }
}
