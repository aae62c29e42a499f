// A farm that a player has built, and the limits that it keeps to.
import json { Json }
import unicode
import ./marks { Mark }
import ./plan { Plan, bare_lane }
import ./season { Round, Weather }

pub const max_width = 23

pub data Draft { name: Text, weather: Weather, plan: Plan }
pub Draft is Json

// A design may still be unfinished, or impossible. That's for the inspector to say.
pub type Design = Draft where it.broken_limit() is none

pub table Limit | rule: Str {
  name_length   | "A name has 1 to 30 characters."
  lanes         | "A farm has 1 to 3 lanes."
  roofs         | "A farm has 2 to 4 roofs."
  height        | "A roof is 2 to 5 high."
  width         | "A farm is at most {max_width} squares across."
  lane_length   | "Each lane crosses all the roofs, and goes no farther."
  ground        | "A path or a stream goes in a valley, and everything else goes on a roof."
  just_one      | "A farm has only one start and one buttercup."
}

pub const starter: Design = Draft {
  name: "Nýibær",
  weather: :morning,
  plan: Plan([3, 2], ["Swwww~w*w"]),
}

pub fn copy_of(round: Round) -> Design {
  Draft { name: round.place, weather: round.weather, plan: round.plan() }
}

pub fn Draft.broken_limit(self) -> Limit? {
  if unicode.trim(@name).is_empty() or @name.char_count() > 30 { return :name_length }
  limit_broken_by(@plan)
}

// A plan from a link or a save may hold anything at all.
pub fn limit_broken_by(plan: Plan) -> Limit? {
  claim if result is none {
    1 <= plan.map.size <= 3
      and 2 <= plan.roofs.size <= 4
      and (every ridge in plan.roofs { 2 <= ridge <= 5 })
      and every line in plan.map { line.size <= 23 }
  }

  if plan.map.size is not 1..=3 { return :lanes }
  if plan.roofs.size is not 2..=4 { return :roofs }
  if plan.roofs.any(ridge => ridge is not 2..=5) { return :height }
  bare = bare_lane(plan.roofs)
  if bare.size > max_width { return :width }
  for line in plan.map {
    if line.size != bare.size { return :lane_length }
    for row, symbol in line.bytes {
      if Mark.of(symbol)?.is_for_valleys() != (bare[row] == Mark.path.symbol) { return :ground }
    }
  }

  if plan.count(:start) > 1 or plan.count(:buttercup) > 1 { return :just_one }
  none
}
