fn route_for(roofs: [farm.Height], lane: Str) -> List<Direction>? {
  course = Farm(roofs, [lane])
  find_route(course, moves.opening_position(course))
}

test "it finds the plain way along a roof" { expect route_for([2], "Sw*") == [:right, :right] }

test "it sees that she has to turn back to get over a stream" {
  expect route_for([3, 2], "..Sww~.*.") == [:right, :right, :left]
}

test "it gains height in a bare half-pipe, over moves that eat nothing" {
  expect route_for([4, 4], ".......S..*....")?.size == 3
}

test "it finds nothing when no drop is long enough to clear a chimney" {
  expect route_for([3, 3], "Sww..~.C*..") is none
  expect route_for([4, 3], "Swww...~.C*..") is not none
}

test "it finds nothing when her only run can't be eaten without landing in the chimney" {
  expect route_for([4, 3], "Swwwwww~.C*..") is none
}

test "a clean farm needs no moves" {
  course = Farm([2], ["Sw*"])
  expect find_route(course, Position { square: course.start, tufts: 0 }) == []
}
