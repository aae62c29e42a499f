// A built farm, with her best score there.
import json { Json }
import ./design { Design }
import ./plan { Plan }
import ./standings

pub type Holding { pub readonly design: Design, pub readonly best: Size? = none }
pub Holding is Json

pub fn Holding.new(design: Design, best: Size? = none) -> Holding { Holding { design, best } }

// The score goes when the squares or the shape change, and stays when the name or the weather does.
pub fn Holding.revise(edit self, design: Design) {
  claim @design == design
  claim @best == if design.plan == old @design.plan { old @best } else { none }

  if design.plan != @design.plan { @best = none }
  @design = design
}

// A score counts only if it was made on the farm as it now stands.
pub fn Holding.count_finish(edit self, played: Plan, moves: Size) {
  claim @design == old @design
  claim if played == @design.plan {
    @best == min(moves, old @best else moves)
  } else {
    @best == old @best
  }

  if played == @design.plan { @best = standings.better_score(moves, @best) }
}

// Takes in a change that was made to the design `seen`, but couldn't be saved at the time.
pub fn Holding.take_late_change(edit self, late: Holding, seen: Design) {
  claim @design == if old @design == seen { late.design } else { old @design }

  // A version that has been kept meanwhile isn't replaced, and its score doesn't go or get worse.
  claim if old @design != seen and old @best is some(before) {
    @best is some(now) and now <= before
  }

  if @design == seen { @revise(late.design) }
  if late.best is some(moves) { @count_finish(late.design.plan, moves) }
}
