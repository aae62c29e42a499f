import random
import ./season { Round, model_verdict }

test "a farm that can be grazed is approved, with its perfect score" {
  set_time_limit(120s)
  expect judge(Plan([3, 3], ["Swwww~C*www"])) == :approved(8)
  expect judge(Plan([2, 2], ["www_w*w", "www_www", "Sww_www"])) == :approved(18)
  expect judge(Round.final.plan()) == :approved(29)
}

test "he rings just the green squares that are never eaten" {
  rings = [6, 8, 9, 10].map(row => Square { row, lane: 0 })
  expect judge(Plan([3, 3], ["Swwww~wC*ww"])) == :ungrazable(rings)
  expect judge(Plan([3, 3], ["wwSww~C*www"])) == :ungrazable([])
}

test "a farm with too many positions is too open, even though it can be grazed" {
  set_time_limit(120s)
  expect judge(Plan([3, 3], ["wwwww_ww*ww", "wwwww_wwwww", "Swwww_wwwww"])) == :too_open
}

test "a farm is unfinished without a start or a buttercup, or with 33 green squares" {
  expect judge(Plan([3, 3], ["wwwww~C*www"])) == :unfinished(:no_start)
  expect judge(Plan([3, 3], ["wwSww~C.www"])) == :unfinished(:no_buttercup)
  back = "Cwwwwwwww_wwwwwwww*"
  expect judge(Plan([5, 5], [back, "SCwwwwwww_wwwwwwwww"])) == :unfinished(:too_green(33))
  expect judge(Plan([5, 5], [back, "SCwwwwwww_wwwwwwww."])) is :ungrazable(rings)
    and rings.size == 32
}

test "a report says nothing about another plan" {
  report = inspect(Plan([3, 3], ["Swwww~C*www"]))
  expect verdict_among([report], report.plan) == :approved(8)
  expect verdict_among([report], Plan([3, 3], ["Swwww~wC*ww"])) is none
}

// It has at most ten green squares, so that the model ewe can try everything.
fn random_plan(seed: Int) -> Plan {
  var rng = random.new(seed)
  roofs = List.filled_by(2 + rng.below(2), _ => 2 + rng.below(4))
  var lanes = List<List<u8>>(), on_roofs = List<Square>()
  for lane in 0..=rng.below(3) {
    lanes.push(roofs.map(ridge => ".".repeat(2 * ridge - 1)).join("_").into_bytes())
    for row in 0..lanes[lane].size {
      if lanes[lane][row] == '.' {
        on_roofs.push(Square { row, lane })
      } else if rng.below(3) == 0 {
        lanes[lane][row] = '~'
      }
    }
  }

  rng.shuffle(edit on_roofs)
  for i, mark in "S*wwwwwCwwwR".bytes[..min(2 + rng.below(11), on_roofs.size)] {
    lanes[on_roofs[i].lane][on_roofs[i].row] = mark
  }

  Plan(roofs, lanes.map(lane => lane.utf8_lossy()))
}

test "on random farms, his verdicts, rings and scores are the model ewe's" {
  set_time_limit(120s)
  plans = List.filled_by(400, random_plan)
  verdicts = plans.map(judge)
  for i, plan in plans { expect verdicts[i] == model_verdict(plan.farm()) }
  expect verdicts.count(verdict => verdict is :approved(_)) >= 20
  expect verdicts.count(verdict => verdict is :ungrazable([])) >= 20
  expect verdicts.count(verdict => verdict is :ungrazable([_, ..])) >= 20
}
