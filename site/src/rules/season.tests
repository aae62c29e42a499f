import ./farm { Square }
import ./inspection { Verdict }

test "the perfect scores are those that a separate solver found" {
  expect Round.all.map(round => round.perfect_score()) == [17, 17, 20, 28, 25, 30, 29]
}

// A second ewe, written from the rules alone. She keeps her grass in a list, and slides one square
// at a time, gaining a row of momentum on the way down and spending one after the valley.
type Model { farm: Farm, at: Square, grass: List<Square> }

fn Model.new(farm: Farm) -> Model {
  var grass = List<Square>()
  for lane, grounds in farm.lanes {
    for row, ground in grounds {
      if ground is :turf(_) { grass.push(Square { row, lane }) }
    }
  }

  Model { farm, at: farm.start, grass }
}

fn Model.go(edit self, direction: Direction) {
  next = match direction {
    :left => Square { ..@at, row: @at.row - 1 }
    :right => Square { ..@at, row: @at.row + 1 }
    :up => Square { ..@at, lane: @at.lane - 1 }
    :down => Square { ..@at, lane: @at.lane + 1 }
  }

  if @grass.is_empty() or @farm.is_blocked(@at) or @farm.is_blocked(next) { return }
  @at = next
  tilt = Int(@farm.row(next.row - 1).height) - @farm.row(next.row + 1).height
  if tilt != 0 and not @grass.has(next) { @slide(tilt / 2) }
  stop = copy @at
  @grass.retain(square => square != stop)
}

fn Model.slide(edit self, way: Int) {
  var momentum = 0
  while @farm.row(@at.row).height > 0 {
    next = Square { ..@at, row: @at.row + way }
    if @grass.has(@at) or @farm.obstacle(next) is some(:chimney | :rival | :hay) { return }
    @at = next
    momentum += 1
  }

  @at.row += way * momentum
}

// Takes every step from every state that the model can be in, until one has no grass.
fn fewest_moves(farm: Farm) -> Int? {
  var model = Model(farm), seen = Set<(Square, List<Square>)>(), moves_made = 0
  var states: List<(Square, List<Square>)> = [(model.at, model.grass)]
  while not states.is_empty() {
    moves_made += 1
    for state in replace(edit states, []) {
      for direction in Direction.all {
        (model.at, model.grass) = state
        model.go(direction)
        if model.grass.is_empty() { return moves_made }
        if seen.add((model.at, model.grass)) { states.push((model.at, model.grass)) }
      }
    }
  }

  none
}

// What she makes of a farm that's small enough for her to try everything.
pub fn model_verdict(farm: Farm) -> Verdict {
  if fewest_moves(farm) is some(count) { return :approved(count) }
  var model = Model(farm), seen = Set<(Square, List<Square>)>(), uneaten = copy model.grass
  var states: List<(Square, List<Square>)> = [(model.at, model.grass)]
  while states.pop() is some(state) {
    for direction in Direction.all {
      (model.at, model.grass) = state
      model.go(direction)
      uneaten.retain(square => square != model.at)
      if seen.add((model.at, model.grass)) { states.push((model.at, model.grass)) }
    }
  }

  :ungrazable(uneaten)
}

test "the model ewe can match each perfect score, and can't beat it" {
  set_time_limit(120s)
  round = Round.all[each(0..Round.all.size)]
  expect fewest_moves(round.farm()) == round.perfect_score()
}

test "every farm's best route leaves the model ewe no grass" {
  attempt = Round.all[each(0..Round.all.size)].new_attempt()
  var model = Model(attempt.farm)
  for direction in attempt.best_route { model.go(direction) }
  expect model.grass.is_empty()
}

test "the rules agree with the model ewe" (round: Round, lead_in: u8, wander: List<Direction>) {
  attempt = round.new_attempt()
  var model = Model(attempt.farm), position = copy attempt.opening
  for direction in attempt.best_route[..lead_in % attempt.best_route.size] + wander {
    if position.is_clean() { break }
    model.go(direction)
    if moves.step(attempt.farm, position, direction) is some(move) { position = move.to }
    expect position.square == model.at and position.tufts_left() == model.grass.size
    expect model.grass.all(square => position.has_grass(attempt.farm, square))
  }
}

test "valleys have only paths and streams, and streams are only in valleys" {
  course = Round.all[each(0..Round.all.size)].farm()
  for grounds in course.lanes {
    for row, ground in grounds {
      is_valley = course.row(row).height == 0
      expect ground == :earth or is_valley == (ground == :obstacle(:stream))
    }
  }
}
