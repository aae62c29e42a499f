// The kept farms as a reload would find them. This only reads, and shelf.stet does the writing.
import json
import storage
import ./rules/design { Design }
import ./rules/holding { Holding }

pub const collection = "farms"

// Nothing is changed through these records, so they never hold a change that isn't saved.
live records = storage.records<Holding>(collection)
pub live farms = @records.all

// The farms as they were when updates were last taken.
var last_seen = Map<Text, Holding>()

// A farm that has been saved again. `seen` is the design that was on disk before `newer`.
pub data Update { id: Text, seen: Design, newer: Holding }

// The updates that this tab has heard of since the last call.
pub fn take_updates() -> List<Update> {
  updates = @last_seen.keys().filter_map(id => update_of(id, try @farms.get(id)))
  @last_seen = @farms
  updates
}

// Looks for an update that this tab hasn't heard of, as happens while local storage is full.
// Records can't be asked to read again, so this opens the file that they keep the farm in.
pub fn read_afresh(id: Text) -> Update? {
  :found(file) = await Storage.get_file("{collection}/{id}") else return none
  text = await Files.read_text(file) else return none
  update_of(id, try json.try_decode<Holding>(text))
}

fn update_of(id: Str, found: Holding) -> Update? {
  before = try @last_seen.get(id)
  if found == before { none } else { Update { id, seen: before.design, newer: found } }
}
