fn fresh() -> Attempt {
  begin(Plan([3, 2], ["Swwww~w*w"])) else panic("this farm can be grazed clean")
}

fn after(directions: [Direction]) -> Attempt {
  var attempt = fresh()
  for direction in directions { _ = attempt.play(direction) }
  attempt
}

test "a farm that can't be finished can't be begun" {
  expect begin(Plan([3, 3], ["Swwww~wC*.."])) is none
}

test "a refused step isn't a move" { expect after([:left, :up, :down]).turns.is_empty() }

test "once the farm is clean, she makes no more moves" {
  var attempt = after([:right, :right, :right, :right, :left, :right, :left, :left])
  expect attempt.is_won() and not attempt.is_lost()
  expect attempt.play(:right) is none
}

test "the mistake is the first move after which she can't finish" {
  expect after([:right, :right]).moves_before_mistake() is none

  // She skids down the outer slope, and there's no grass left there to climb back by.
  stranded = after([:right, :right, :left, :right])
  expect stranded.is_lost() and stranded.moves_before_mistake() == 2
}

test "taking back a move restores everything" (directions: List<Direction>, next: Direction) {
  before = after(directions)
  var attempt = copy before
  if attempt.play(next) is some(move) { expect attempt.take_back() == move }
  expect attempt == before
}

// Her first step to the right is a drop of two, from the bare slope that she's on into the chimney.
fn below_the_ridge() -> Attempt {
  begin(Plan([4, 3], ["...wS..~.C*.."])) else panic("this farm can be grazed clean")
}

test "the farmer puts her back where she stood, and comes only once, when she's stuck" {
  var attempt = below_the_ridge()
  expect attempt.call_farmer() is none
  _ = attempt.play(:right)
  expect attempt.is_stuck() and attempt.call_farmer() is not none
  expect attempt.position() == attempt.opening and attempt.turns.size == 2
  expect attempt.call_farmer() is none
  _ = attempt.play(:right)
  expect attempt.is_stuck() and attempt.call_farmer() is none and attempt.turns.size == 3
}

test "taking back a lift leaves her stuck, and he can be called again" {
  var attempt = below_the_ridge()
  _ = attempt.play(:right)
  stuck = copy attempt
  lift = attempt.call_farmer()
  expect attempt.take_back() == lift and attempt == stuck
  expect lift is not none and attempt.call_farmer() == lift
}

test "a crash is her mistake until she's lifted, and the next one loses the farm" {
  var attempt = below_the_ridge()
  _ = attempt.play(:right)
  expect attempt.route() is some(route)
    and route == [Choice.call_farmer] + on_foot(attempt.best_route)
  expect not attempt.is_lost() and attempt.moves_before_mistake() == 0
  _ = attempt.call_farmer()
  expect not attempt.is_lost() and attempt.moves_before_mistake() is none
  _ = attempt.play(:right)
  expect attempt.is_lost() and attempt.moves_before_mistake() == 2
}
