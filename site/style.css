@import "stet/look";

@palette { color: #2a6fd0 }

:root {
  --navy: #0c1a30;
  --panel: #152946;
  --gold: #ffd83b;
  --red: #dc2f3c;
  --pale: #a9bdd9;
}

body { background: var(--navy) }

dialog {
  --primary: var(--gold);
  --primary-foreground: var(--navy);
  --background: var(--navy);
  --card: var(--navy);
  --muted: var(--panel);
  --border: #31507c;
  width: min(38rem, 100vw - 1.5rem);
  border-top: 4px solid var(--gold);
  background: var(--navy);
}
dialog.result tr { --row-background: var(--navy) }
dialog.result :is(th, td) { background: var(--navy) }
dialog[role="alertdialog"] p, .toast { overflow-wrap: anywhere }
dialog h2 { font-size: 1.6rem; font-style: italic; font-weight: 900; text-transform: uppercase }

/* A notice comes below the scoreboard, and well clear of the pad. */
.toasts { --toasts-inset: 7.2rem 0.5rem auto auto }
.toast { border: 1px solid #31507c; border-left: 4px solid var(--gold); background: var(--navy) }

/* The weather sets the colors of the landscape and the windows. */
.morning { --sky: #7fb8e6; --horizon: #fdeed6; --sun: #fff6d8; --far: #8fa3c0; --field: #c2bd83; --window: #a9d3ec }
.noon { --sky: #4b9be0; --horizon: #d6eefb; --sun: #fffdf0; --far: #7b98b8; --field: #b9bd7c; --window: #a9d3ec }
.drizzle { --sky: #71818f; --horizon: #c7d0d3; --sun: transparent; --far: #8794a0; --field: #9aa07c; --window: #ffd77a }
.evening { --sky: #6a62a8; --horizon: #ffbf8a; --sun: #ffe2a0; --far: #8a719c; --field: #b89f6c; --window: #ffd77a }
.aurora { --sky: #070d26; --horizon: #1b4160; --sun: transparent; --far: #1f3352; --field: #35504f; --window: #ffd04d }

/* A grid of numbers, each with its name below it. */
.figures { display: grid; grid-template-columns: repeat(3, minmax(0, 1fr)); gap: 0.5rem }
.figures div { display: flex; flex-direction: column-reverse; justify-content: start; padding: 0.5rem 0.7rem; border-radius: 4px; background: var(--panel) }
.figures div:last-child:nth-child(3n + 1) { grid-column: 1 / -1 }
.figures dt { color: var(--pale); font-size: 0.78rem; line-height: 1.25 }
.figures dd { margin: 0; font-size: 1.4rem; font-weight: 800 }

@media (prefers-reduced-motion: reduce) {
  * { animation: none !important; transition: none !important }
}
