import ./inspection

test "the starter works, and every farm of the season is within the limits" {
  expect inspection.inspect(starter.plan).verdict == :approved(8)
  expect Round.all.all(round => copy_of(round).plan == round.plan())
}

test "a name is measured in characters, and spaces alone aren't one" {
  for name in ["x", "Þ".repeat(30), "🐑".repeat(30), " a "] {
    expect Draft { ..starter, name }.broken_limit() is none
  }

  for name in ["", "  ", "\u{a0}", "x".repeat(31)] {
    expect Draft { ..starter, name }.broken_limit() == :name_length
  }
}

fn limit_of(roofs: [Int], lanes: Int) -> Limit? {
  limit_broken_by(Plan(roofs, List.filled(lanes, bare_lane(roofs))))
}

test "a farm has 1 to 3 lanes and 2 to 4 roofs, each 2 to 5 high, in at most 23 squares across" {
  expect limit_of([2, 2], 1) is none and limit_of([2, 5, 3, 2], 3) is none
  expect limit_of([2, 2], 0) == :lanes and limit_of([2, 2], 4) == :lanes
  expect limit_of([2], 1) == :roofs and limit_of([2, 2, 2, 2, 2], 1) == :roofs
  expect limit_of([2, 1], 1) == :height and limit_of([6, 2], 1) == :height
  expect limit_of([5, 5, 3], 1) == :width
}

expect Limit.width.rule == "A farm is at most 23 squares across."

test "a map that the builder couldn't have made is outside the limits" {
  maps: List<(Text, Limit)> = [
    ("Sww_w*", :lane_length), ("Sww_w*ww", :lane_length), ("Swwww*w", :ground),
    ("Sww.w*w", :ground), ("S~w_w*w", :ground), ("S_w_w*w", :ground), ("Sxw_w*w", :ground),
    ("Sþ_w*w", :ground), ("SSw_w*w", :just_one), ("S*w_w*w", :just_one),
  ]
  for (line, limit) in maps { expect limit_broken_by(Plan([2, 2], [line])) == limit }
  expect limit_broken_by(Plan([Int.max_value(), -1], ["S"])) == :height
}
