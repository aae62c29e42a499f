fn fresh() -> Attempt {
  begin(Plan([3, 2], ["Swwww~w*w"])) else panic("this farm can be grazed clean")
}

fn after(directions: [Direction]) -> Attempt {
  var attempt = fresh()
  for direction in directions { _ = attempt.play(direction) }
  attempt
}

test "a farm that can't be finished can't be begun" {
  expect begin(Plan([3, 3], ["Swwww~wC*.."])) is none
}

test "a refused step isn't a move" { expect after([:left, :up, :down]).turns.is_empty() }

test "once the farm is clean, she makes no more moves" {
  var attempt = after([:right, :right, :right, :right, :left, :right, :left, :left])
  expect attempt.is_won() and not attempt.is_lost()
  expect attempt.play(:right) is none
}

test "the mistake is the first move after which she can't finish" {
  expect after([:right, :right]).moves_before_mistake() is none

  // She skids down the outer slope, and there's no grass left there to climb back by.
  stranded = after([:right, :right, :left, :right])
  expect stranded.is_lost() and stranded.moves_before_mistake() == 2
}

test "taking back a move restores everything" (directions: List<Direction>, next: Direction) {
  before = after(directions)
  var attempt = copy before
  if attempt.play(next) is some(move) { expect attempt.take_back() == move }
  expect attempt == before
}
