// The changes that the builder can make to a plan.
import ./design { limit_broken_by }
import ./farm { Square }
import ./marks { Mark }
import ./plan { Plan, bare_lane }

pub type Edit =
  | paint(Square, Mark)
  | raise(roof: Int)
  | lower(roof: Int)
  | add_roof
  | remove_roof(roof: Int)
  | add_lane
  | remove_lane

const earth = Mark.earth.text()

// Returns none if the change would take the farm outside the limits.
pub fn apply(plan: Plan, change: Edit) -> Plan? {
  changed = match change {
    :paint(square, mark) => painted(plan, square, mark)
    :raise(roof) => raised(plan, roof)
    :lower(roof) => lowered(plan, roof)
    :add_roof =>
      Plan(plan.roofs + [2], plan.map.map(line => line + Mark.path.text() + bare_lane([2])))
    :remove_roof(roof) => without_roof(plan, roof)
    :add_lane => Plan(plan.roofs, [bare_lane(plan.roofs)] + plan.map)
    :remove_lane => Plan(plan.roofs, plan.map[1..])
  }

  if limit_broken_by(changed) is none { changed } else { none }
}

fn painted(take plan: Plan, square: Square, mark: Mark) -> Plan {
  symbol = mark.text()
  if mark is :start | :buttercup { plan.map = plan.map.map(line => line.replace(symbol, earth)) }
  edit line = plan.map[square.lane]
  line = "{line[..square.row]}{symbol}{line[square.row + 1..]}"
  plan
}

// A roof grows and shrinks just below its ridge, so that its other squares keep their drops.
fn raised(take plan: Plan, roof: Int) -> Plan {
  ridge = ridge_row(plan, roof)
  plan.map =
    plan.map.map(line => "{line[..ridge]}{earth}{line[ridge..ridge + 1]}{earth}{line[ridge + 1..]}")
  plan.roofs[roof] += 1
  plan
}

fn lowered(take plan: Plan, roof: Int) -> Plan {
  ridge = ridge_row(plan, roof)
  plan.map = plan.map.map(line => "{line[..ridge - 1]}{line[ridge..ridge + 1]}{line[ridge + 2..]}")
  plan.roofs[roof] -= 1
  plan
}

// It takes the valley on its left with it. The first roof takes the one on its right.
fn without_roof(take plan: Plan, roof: Int) -> Plan {
  from = if roof == 0 { 0 } else { ridge_row(plan, roof) - plan.roofs[roof] }
  to = from + 2 * plan.roofs.remove(roof)
  plan.map = plan.map.map(line => "{line[..from]}{line[to..]}")
  plan
}

// A roof and one valley are twice as wide as that roof is high.
fn ridge_row(plan: Plan, roof: Int) -> Int { 2 * plan.roofs[..roof].sum() + plan.roofs[roof] - 1 }
