// The roof inspector's judgment of a plan.
import ./farm { Farm, Square }
import ./moves { opening_position }
import ./plan { Plan }
import ./reach { is_never_eaten, reaches_over }
import ./search { Route, can_finish, is_shortest_win }
import ./solver

pub const max_green = 32
pub const max_positions = 250_000

pub type Fault = no_start | no_buttercup | too_green(count: Int)

pub type Verdict =
  | unfinished(Fault)
  | too_open
  | ungrazable(rings: List<Square>)
  | approved(perfect: Size)

// A verdict travels with the plan that it's about, so it can't be mistaken for another's.
pub type Report { pub readonly plan: Plan, pub readonly verdict: Verdict }
  claim is_true_of(@plan, @verdict)

pub fn verdict_among(reports: [Report], plan: Plan) -> Verdict? {
  claim (result is none) == every report in reports { report.plan != plan }
  claim if result is some(verdict) { is_true_of(plan, verdict) }

  reports.first_where(report => report.plan == plan)?.verdict
}

// Whether it's the first verdict that applies, with the right reason, rings or score.
pub spec fn is_true_of(plan: Plan, verdict: Verdict) -> Bool {
  green = plan.count(:grass) + plan.count(:buttercup)
  match verdict {
    :unfinished(:no_start) => plan.count(:start) == 0
    :unfinished(:no_buttercup) => plan.count(:buttercup) == 0
    :unfinished(:too_green(count)) => count == green and green > 32
    else => plan.count(:start) > 0
      and plan.count(:buttercup) > 0
      and green <= 32
      and plan.farm() returns _
      and is_true_of_farm(plan.farm(), verdict)
  }
}

pub spec fn is_true_of_farm(farm: Farm, verdict: Verdict) -> Bool {
  start = opening_position(farm)
  reaches_over(farm, 250_000) == (verdict is :too_open) and match verdict {
    :ungrazable(rings) => not can_finish(farm, start)
      and every square: Square { rings.has(square) == is_never_eaten(farm, square) }
    :approved(perfect) => any route: Route {
      is_shortest_win(farm, start, route.steps) and route.steps.size == perfect
    }
    else => true
  }
}

pub fn inspect(plan: Plan) -> Report {
  claim result.plan == plan

  Report { plan, verdict: judge(plan) }
}

fn judge(plan: Plan) -> Verdict {
  green = plan.green_count()
  if plan.count(:start) == 0 { return :unfinished(:no_start) }
  if plan.count(:buttercup) == 0 { return :unfinished(:no_buttercup) }
  if green > max_green { return :unfinished(:too_green(green)) }
  rings = solver.never_eaten(plan, max_positions) else return :too_open
  route = solver.find_route(plan, opening_position(plan.farm())) else return :ungrazable(rings)
  :approved(route.size)
}

// He never condemns a farm that some route cleans, or rings a square that some route leaves bare.
pub proof fn never_condemns_wrongly(farm: Farm, rings: List<Square>, route: Route) {
  require is_true_of_farm(farm, :ungrazable(rings))

  claim not search.wins(farm, opening_position(farm), route.steps)
  claim if reach.end_of(farm, route.steps) is some(end) {
    every square in rings { end.has_grass(farm, square) }
  }
}
