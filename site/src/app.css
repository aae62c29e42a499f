main { display: grid; grid-template: auto minmax(19rem, 1fr) auto / minmax(0, 1fr); min-height: 100dvh; background: var(--navy) }
header { display: flex; align-items: center; justify-content: space-between; padding: 0.4rem 1rem }
h1 { margin: 0; font-size: 1.3rem; font-style: italic; font-weight: 900; text-transform: uppercase; white-space: nowrap }
h1 small { color: var(--gold); font: italic 0.85em Georgia, serif; text-transform: none }
.desk {
  display: grid;
  grid-template-columns: minmax(0, 1fr) auto;
  align-items: center;
  gap: 0.6rem 2rem;
  padding: 0.7rem max(1rem, 50% - 40rem);
  border-top: 3px solid var(--gold);
}

@media (max-width: 699px) {
  h1 { font-size: 1.05rem }
  .desk { grid-template-columns: minmax(0, 1fr) }
}

/* On a phone on its side, the desk goes beside the picture. */
@media (max-height: 520px) and (min-width: 560px) {
  main { grid-template: auto minmax(12rem, 1fr) / minmax(0, 1fr) 19rem }
  header { grid-column: 1 / -1; padding-block: 0 }
  .desk { grid-template: 1fr auto / minmax(0, 1fr); gap: 0.2rem; padding: 0.2rem 0.5rem 0.4rem; border-top: 0; border-left: 3px solid var(--gold) }
}
