// Sheep on the Gables: a ewe grazes her own ski run, live on television.
import site
import widgets/dialog
import widgets/toasts
import ./booth { Booth }
import ./builder { Builder }
import ./controls { Controls }
import ./game
import ./menu { Menu }
import ./panels
import ./result { ResultCard }
import ./screen { Screen }
import ./sharing { ShareCard }
import ./ticker { Ticker }
import ./workshop

const config = site.Config { wasm: ["site/src/rules/solver"] }

view Page() {
  <main
    class="dark"
    on.keydown={if workshop.is_open { builder.press(event) } else { controls.press(event) }}
  >
    <header>
      <h1>"Sheep " <small>"on the"</small> " Gables"</h1>
      <Ticker/>
      <Menu/>
    </header>
    if workshop.is_open { <Builder/> } else { <Broadcast/> }
    <ShareCard/>
    <dialog.ConfirmDialog/>
    <toasts.ToastList/>
  </main>
}

view Broadcast() {
  <Screen/>
  <div class="desk">
    <Booth/>
    <Controls/>
  </div>
  if game.shot == :result and not panels.is_open { <ResultCard/> }
}
