expect top_speed(1).to_fixed(1) == "15.9" and top_speed(4).to_fixed(1) == "31.9"

fn clears_chimney(lane: Str) -> Bool {
  course = Farm([4, 3], [lane])
  move = moves.step(course, moves.opening_position(course), :right) else panic("it was refused")
  clears(course, move, :chimney)
}

test "stopping short of a chimney, or in it, isn't clearing it" {
  expect not clears_chimney(".....S.~.C*..")
  expect not clears_chimney("....S..~.C*..")
  expect clears_chimney("...S...~.C*..")
}
