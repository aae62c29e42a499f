nav { display: flex }
header { display: flex; align-items: center; justify-content: space-between }
.laws { display: grid; gap: 0.45rem; padding-left: 1.3rem }
.laws b { color: var(--gold) }

@media (max-width: 699px) {
  nav span { display: none }
  nav button { padding-inline: 0.55rem }
}
