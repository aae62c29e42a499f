// Looks after the built farm that she's on: keeps it when asked, and follows it once it's kept.
import widgets/toasts
import ./game
import ./rules/holding { Holding }
import ./shelf
import ./workshop

// A farm that failed to save can be tried again.
pub live can_keep_farm = match game.venue {
  :season(_) => false
  :kept(_, id) => shelf.save_state(id).needs_retry
  :unkept(_, _) => true
}

pub fn keep_farm() {
  if game.venue is :kept(_, id) {
    toasts.show("Trying again to save it…", duration: 2s)
    shelf.save_again(id)
    announce_once_saved(id)
  } else if game.venue is :unkept(guest, best) {
    id = await shelf.add(Holding(guest.design, best)) else return shelf.say_there_is_no_room()
    if game.venue is :unkept(current, _) and current == guest { game.carry_on_at(:kept(guest, id)) }
    announce_once_saved(id)
  }
}

action announce_once_saved(id: Text) {
  restart if running

  await until shelf.save_state(id).outlasts_reload
  toasts.show("It's kept, below the season in Farms.")
}

// A kept farm is played only as it now stands, and any tab may change it.
task follow_kept_farm {
  run while game.venue is :kept(before, id) and shelf.get(id)?.design != before.design

  if shelf.get(id) is some(kept) and before.carried_to(kept.design) is some(renamed) {
    game.carry_on_at(:kept(renamed, id))
    return
  }

  // There's no notice over the builder, where the change is most likely her own.
  if not workshop.is_open {
    toasts.show("{before.design.name} is no longer standing as it was.")
  }

  game.return_to_season()
}
