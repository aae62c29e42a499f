@import "stet/look";

@palette { color: #2a6fd0 }

:root {
  --navy: #0c1a30;
  --panel: #152946;
  --gold: #ffd83b;
  --red: #dc2f3c;
  --pale: #a9bdd9;
}

body { background: var(--navy) }

@media (prefers-reduced-motion: reduce) {
  * { animation: none !important; transition: none !important }
}
