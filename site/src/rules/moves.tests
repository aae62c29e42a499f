fn first_move(roofs: [farm.Height], lane: Str, direction: Direction) -> Move? {
  course = Farm(roofs, [lane])
  step(course, opening_position(course), direction)
}

// How she travels, the row that she stops on, and how many tufts she eats.
fn outcome(roofs: [farm.Height], lane: Str, direction: Direction) -> (Travel, Int, Int) {
  move = first_move(roofs, lane, direction) else panic("the step was refused")
  (move.travel, move.to.square.row, move.from.tufts_left() - move.to.tufts_left())
}

test "a farm can use all 32 tufts, and isn't clean until the last has gone" {
  course = Farm([9, 9], ["Swwwwwwwwwwwwwwww_wwwwwwwwwwwwwww*."])
  var position = opening_position(course)
  expect position.tufts_left() == 32
  for _ in 0..33 {
    expect not position.is_clean()
    position = step(course, position, :right)?.to else panic("the step was refused")
  }

  expect position.is_clean() and position.square == course.buttercup
}

test "she walks onto grass and eats it" {
  expect outcome([3, 3], "Swwww_ww*ww", :right) == (:walk, 1, 1)
}

test "a bare ridge and a valley are safe to stand on" {
  expect outcome([3, 3], ".S..._ww*ww", :right) == (:walk, 2, 0)
  expect outcome([3, 3], "....S_ww*ww", :right) == (:walk, 5, 0)
}

test "a slide climbs as many rows as it fell, and sails over the grass on the way up" {
  expect outcome([4, 4], ".....S._www*www", :right) == (:slide(1), 8, 1)
  expect outcome([4, 4], "....S.._www*www", :right) == (:slide(2), 9, 1)
  expect outcome([4, 4], "...S..._www*www", :right) == (:slide(3), 10, 1)
  expect outcome([4, 4], "www*www_...S...", :left) == (:slide(3), 4, 1)
}

test "a step uphill onto bare earth sends her down, from that higher row" {
  expect outcome([4, 4], ".....S._www*www", :left) == (:slide(3), 10, 1)
}

test "a step into another lane slides down that lane" {
  course = Farm([3, 3], ["...Sw_ww*ww", "....._wwwww"])
  move = step(course, opening_position(course), :down)
  expect move?.to.square == Square { row: 7, lane: 1 }
}

test "she stays where a slide ends, even on bare earth" {
  expect outcome([3, 3], "..S.._..*..", :right) == (:slide(2), 7, 0)
}

test "grass on the way down catches her, and she eats it" {
  expect outcome([4, 4], "...S..w_www*www", :right) == (:skid, 6, 1)
}

test "a skid ends at the first thing in its way" {
  expect outcome([5, 2], "....S.w.w_w*w", :right) == (:skid, 6, 1)
  expect outcome([5, 2], "....S..Cw_w*w", :right) == (:skid, 6, 0)
  expect outcome([2, 5], "w*w_Cw..S....", :left) == (:skid, 5, 1)
  expect outcome([2, 5], "w*w_w.R.S....", :left) == (:skid, 7, 0)
}

test "an obstacle on the way down stops her just above it" {
  expect outcome([4, 4], "...S..C_www*www", :right) == (:skid, 5, 0)
  expect outcome([4, 4], "...S.R._www*www", :right) == (:skid, 4, 0)
  expect outcome([4, 4], "...S..._www*www", :left) == (:skid, 0, 0)
}

test "the drop decides whether she stops short of a chimney, lands in it or clears it" {
  expect outcome([4, 3], ".....S.~.C*..", :right) == (:slide(1), 8, 0)
  expect outcome([4, 3], "....S..~.C*..", :right) == (:slide(2), 9, 0)
  expect outcome([4, 3], "...S...~.C*..", :right) == (:slide(3), 10, 1)
}

test "a long drop carries her its full distance over a low ridge, even off the farm" {
  expect outcome([4, 2], "...S..._w*w", :right) == (:slide(3), 10, 1)
  expect outcome([5, 2], "....S...._w*w", :right) == (:slide(4), 13, 0)
}

test "she won't step into a chimney, a ram, a stream or the hay" {
  expect first_move([2, 2], "SC._.*.", :right) is none
  expect first_move([2, 2], "SR._.*.", :right) is none
  expect first_move([2, 2], "..S~.*.", :right) is none
  expect first_move([2, 2], "S.._.*.", each(Direction.left, Direction.up, Direction.down)) is none
}

test "once she has landed on an obstacle, she can't move" {
  course = Farm([3, 3], ["..S..~wC*ww"])
  landing = step(course, opening_position(course), :right) else panic("the step was refused")
  expect Direction.all.all(direction => step(course, landing.to, direction) is none)
}
