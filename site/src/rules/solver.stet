// The searches, as the page calls them. They run as Wasm, which is ten times as fast as JavaScript.
// Only plain data can be passed to it, so each takes a plan and builds the farm for itself.
import ./farm { Square }
import ./moves { Direction, Position }
import ./plan { Plan }
import ./reach { is_never_eaten, reaches_over }
import ./search { is_true_verdict }

export fn find_route(plan: Plan, start: Position) -> List<Direction>? {
  claim is_true_verdict(plan.farm(), start, result)

  search.find_route(plan.farm(), start)
}

export fn never_eaten(plan: Plan, limit: u32) -> List<Square>? {
  claim (result is none) == reaches_over(plan.farm(), limit)
  claim if result is some(squares) {
    every square: Square { squares.has(square) == is_never_eaten(plan.farm(), square) }
  }

  reach.never_eaten(plan.farm(), limit)
}
