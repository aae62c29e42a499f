// Makes a link to a farm, and opens the farm in the page's own address.
import browser
import icons { Icon }
import router
import widgets/dialog
import widgets/toasts
import ./game
import ./inspector
import ./panels
import ./rules/link
import ./rules/venue { Approved }
import ./shelf
import ./workshop

// The farm goes after a #, which a browser sends to no server.
const prefix = "farm="

var offered: Approved? = none
var is_copied: Bool? = none

fn link_to(farm: Approved) -> Text { "{window.origin}/#{prefix}{link.write(farm.design)}" }

pub action share(farm: Approved) {
  restart if running

  @offered = farm
  @is_copied = none
  @is_copied = await Clipboard.write(link_to(farm))
}

pub view ShareCard() {
  farm = @offered else return

  <dialog.Dialog aria-label="Share" on.close={@offered = none}>
    <h2>"Send it to a friend"</h2>
    <label>
      <span>"This link holds the whole of " <b>{farm.design.name}</b></span>
      <textarea aria-label="Link" readonly value={link_to(farm)}></textarea>
    </label>
    <footer>
      <p role="status">
        match @is_copied {
          some(true) => "The link is copied."
          some(false) => "This browser wouldn't copy it, so copy it from the box."
          none => "Copying…"
        }
      </p>
      <button on.click={share(farm)}><Icon name={icons.link}/>"Copy again"</button>
      <button class="primary" autofocus on.click={@offered = none}>"Done"</button>
    </footer>
  </dialog.Dialog>
}

// The link stays in the address while she's on its farm and a reload would lose that.
task open_link {
  restart on router.fragment()

  fragment = router.fragment()
  code = fragment.strip_prefix(prefix) else return
  panels.close()

  // If she goes on building, the link's farm is still started, and waits behind the builder.
  _ = await workshop.leave()
  if await admit(code) is some(farm) {
    game.start(:unkept(farm, none))
    await until not is_on_unsaved(farm)
  } else {
    game.return_to_season()
  }

  router.replace("/")
}

// It's still the link's farm under another name or weather.
fn is_on_unsaved(farm: Approved) -> Bool {
  match game.venue {
    :season(_) => false
    :kept(current, id) =>
      current.design.plan == farm.design.plan and not shelf.save_state(id).outlasts_reload
    :unkept(current, _) => current == farm
  }
}

// Returns a link's farm once it's approved. Otherwise it says why not.
fn admit(code: Str) -> Approved? {
  reason = match link.read(code) {
    :unreadable => "That link can't be read. Part of it may have been cut off."
    :outside(limit) => "That link's farm is outside the limits. {limit.rule}"
    :farm(design) => {
      verdict = await inspector.judge(design.plan)
      if inspector.approval_of(design) is some(farm) { return farm }
      "That link's farm isn't approved. {inspector.heading(verdict)}: {inspector.finding(verdict)}"
    }
  }

  toasts.show(reason, kind: :warning, duration: 0s)
  none
}
