// The official result, which follows the highlights.
import extra/data_table
import widgets/dialog
import ./exhibition
import ./game
import ./panels
import ./picture/medal { Medal }
import ./rules/feats
import ./rules/standings

pub view ResultCard() {
  live prize = standings.prize(game.attempt.turns.size, game.venue.perfect_score())

  <dialog.Dialog class="result" aria-label="Official result" on.close={game.close_result()}>
    <header>
      <Medal prize={@prize}/>
      <div>
        <p>"{game.venue.stage()}: {game.venue.place()} is grazed clean"</p>
        <h2>"{@prize.label} for Sóley"</h2>
      </div>
    </header>
    <Standings/>
    <Figures/>
    if game.venue is :season(round) and round.next() is none {
      <p>
        "That's all from the championship. Sóley has been asked for a comment, and has eaten the microphone."
      </p>
    }
    <footer>
      <button on.click={game.watch_highlights()}>"Watch again"</button>
      <button on.click={game.start(game.venue)}>"Graze again"</button>
      if exhibition.can_keep_farm {
        <button on.click={await exhibition.keep_farm()}>"Keep this farm"</button>
      }
      if game.venue is :season(round) and round.next() is some(next) {
        <button class="primary" autofocus on.click={game.start(:season(next))}>"Next farm"</button>
      } else {
        <button class="primary" autofocus on.click={go_to_farms()}>
          if game.venue is :season(_) { "Her medals" } else { "Farms" }
        </button>
      }
    </footer>
  </dialog.Dialog>
}

fn go_to_farms() {
  game.close_result()
  panels.open(:farms)
}

view Standings() {
  live rows = standings.standings(game.attempt.turns.size, game.venue.perfect_score())
  live columns = [
    data_table.column("place", "Place", sortable: false),
    data_table.column("sheep", "Sheep", sortable: false),
    data_table.column("moves", "Moves", sortable: false, numeric: true),
  ]
  live table = data_table.table(@rows, row => row.sheep, @columns)

  <data_table.Table table={@table} label="Standings" cards={false}>
    view cell(row, field) {
      if field == "sheep" {
        <b>{row.sheep}</b><small>{row.note}</small>
      } else {
        {@table.cell_text(row, field)}
      }
    }
  </data_table.Table>
}

view Figures() {
  live drops = game.attempt.moves().map(feats.drop_of)

  <dl class="figures">
    <div><dt>"Slides"</dt><dd>"{@drops.count(drop => drop > 0)}"</dd></div>
    <div><dt>"Rows fallen"</dt><dd>"{@drops.sum()}"</dd></div>
    <div><dt>"Top km/h"</dt><dd>{feats.top_speed(@drops.max() else 0).to_fixed(1)}</dd></div>
  </dl>
}
