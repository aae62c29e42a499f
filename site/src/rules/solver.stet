// The searches, as the page calls them. They run as Wasm, which is ten times as fast as JavaScript.
// Only plain data can be passed to it, so each takes a plan and builds the farm for itself.
import ./moves { Direction, Position }
import ./plan { Plan }
import ./search { is_true_verdict }

export fn find_route(plan: Plan, start: Position) -> List<Direction>? {
  claim is_true_verdict(plan.farm(), start, result)

  search.find_route(plan.farm(), start)
}
