// The buttons in the top bar, and the dialogs that they open.
import icons { Icon }
import widgets/dialog
import widgets/shortcuts
import ./controls
import ./farms { Farms }
import ./panels
import ./records

pub view Menu() {
  <nav>
    <button class="ghost" aria-label="Farms" on.click={panels.open(:farms)}>
      <Icon name={icons.map}/><span>"Farms"</span>
    </button>
    <button class="ghost" aria-label="Career" on.click={panels.open(:career)}>
      <Icon name={icons.trophy}/><span>"Career"</span>
    </button>
    <button class="ghost" aria-label="Rules" on.click={panels.open(:rules)}>
      <Icon name={icons.book_open}/><span>"Rules"</span>
    </button>
  </nav>
  match panels.current {
    some(:farms) => <Card title="The season"><Farms/></Card>
    some(:career) => <Card title="Sóley's career"><Statistics/></Card>
    some(:rules) => <Card title="Laws of the game"><Laws/></Card>
    none => return
  }
}

view Card(title: Str, children: view()) {
  <dialog.Dialog aria-label={title} on.close={panels.close()}>
    <header>
      <h2>{title}</h2>
      <button class="ghost icon" aria-label="Close" on.click={panels.close()}>
        <Icon name={icons.x}/>
      </button>
    </header>
    children()
  </dialog.Dialog>
}

view Statistics() {
  <p class="muted">
    "Ewe, aged four. 61 kg dry, and 74 kg in drizzle. Turned professional by accident, through an open gate."
  </p>
  <dl class="figures">
    for (name, figure) in records.lifetime.statistics() key name {
      <div><dt>{name}</dt><dd>{figure}</dd></div>
    }
  </dl>
}

view Laws() {
  <ol class="laws">
    <li>
      <b>"Eat every green square."</b>
      " Each mouthful leaves slick earth. Fewer moves win better medals."
    </li>
    <li>
      <b>"Step onto a bare slope and she slides"</b>
      " down it, through the valley, and on for as many rows as she fell. The rows are numbered on the gables."
    </li>
    <li>
      <b>"On the way up she sails over everything,"</b>
      " even a low ridge. She stays where she lands, and eats what's there."
    </li>
    <li>
      <b>"On the way down the run has to be bare."</b>
      " Grass catches her, and a chimney, a ram or the hay stops her short."
    </li>
    <li><b>"Ridges and stone paths are level,"</b>" and never slippery."</li>
    <li>
      <b>"She won't walk into a stream, a chimney or a ram."</b>
      " If a slide ends on one, or in the hay, she's stuck. A red ring warns of that."
    </li>
    <li>
      <b>"When she's stuck, call the farmer."</b>
      " He comes once in an attempt, and puts her back where she stood. The crash and the lift each count as a move."
    </li>
  </ol>
  <shortcuts.Sheet commands={controls.commands}/>
}
