import random
import ./farm { Square }
import ./farmer { Choice }
import ./inspection { Verdict }

test "the perfect scores are those that a separate solver found" {
  expect Round.all.map(round => round.perfect_score()) == [17, 17, 20, 28, 25, 30, 29]
}

// A second ewe, written from the rules alone. She keeps her grass in a list, and slides one square
// at a time, gaining a row of momentum on the way down and spending one after the valley.
type Model {
  farm: Farm,
  at: Square,
  grass: List<Square>,
  stepped_from: Square? = none,
  has_been_carried: Bool = false,
}

fn Model.new(farm: Farm) -> Model {
  var grass = List<Square>()
  for lane, grounds in farm.terrain.lanes {
    for row, ground in grounds {
      if ground is :turf(_) { grass.push(Square { row, lane }) }
    }
  }

  Model { farm, at: farm.start, grass }
}

fn Model.go(edit self, direction: Direction) {
  next = match direction {
    :left => Square { ..@at, row: @at.row - 1 }
    :right => Square { ..@at, row: @at.row + 1 }
    :up => Square { ..@at, lane: @at.lane - 1 }
    :down => Square { ..@at, lane: @at.lane + 1 }
  }

  if @grass.is_empty() or @farm.is_blocked(@at) or @farm.is_blocked(next) { return }
  @stepped_from = @at
  @at = next
  tilt = Int(@farm.row(next.row - 1).height) - @farm.row(next.row + 1).height
  if tilt != 0 and not @grass.has(next) { @slide(tilt / 2) }
  stop = copy @at
  @grass.retain(square => square != stop)
}

fn Model.slide(edit self, way: Int) {
  var momentum = 0
  while @farm.row(@at.row).height > 0 {
    next = Square { ..@at, row: @at.row + way }
    if @grass.has(@at) or @farm.obstacle(next) is some(:chimney | :ram | :hay) { return }
    @at = next
    momentum += 1
  }

  @at.row += way * momentum
}

fn Model.choose(edit self, choice: Choice) {
  if choice is :step(direction) {
    @go(direction)
  } else if @farm.is_blocked(@at) and not @has_been_carried and @stepped_from is some(square) {
    @at = square
    @has_been_carried = true
  }
}

// Tries every step and every call from where she is, which is too slow for the big farms.
fn Model.fewest_with_farmer(self) -> Int? {
  choices = Direction.all.map(direction => Choice.step(direction)) + [:call_farmer]
  var seen = Set<(Square, List<Square>, Square?, Bool)>(), models: List<Model> = [self]
  var moves_made = 0
  while not models.is_empty() {
    if models.any(model => model.grass.is_empty()) { return moves_made }
    moves_made += 1
    for model in replace(edit models, []) {
      for choice in choices {
        var next = copy model
        next.choose(choice)
        if seen.add((next.at, next.grass, next.stepped_from, next.has_been_carried)) {
          models.push(next)
        }
      }
    }
  }

  none
}

// Takes every step from every state that the model can be in, until one has no grass.
fn fewest_moves(farm: Farm) -> Int? {
  var model = Model(farm), seen = Set<(Square, List<Square>)>(), moves_made = 0
  var states: List<(Square, List<Square>)> = [(model.at, model.grass)]
  while not states.is_empty() {
    moves_made += 1
    for state in replace(edit states, []) {
      for direction in Direction.all {
        (model.at, model.grass) = state
        model.go(direction)
        if model.grass.is_empty() { return moves_made }
        if seen.add((model.at, model.grass)) { states.push((model.at, model.grass)) }
      }
    }
  }

  none
}

// What she makes of a farm that's small enough for her to try everything.
pub fn model_verdict(farm: Farm) -> Verdict {
  if fewest_moves(farm) is some(count) { return :approved(count) }
  var model = Model(farm), seen = Set<(Square, List<Square>)>(), uneaten = copy model.grass
  var states: List<(Square, List<Square>)> = [(model.at, model.grass)]
  while states.pop() is some(state) {
    for direction in Direction.all {
      (model.at, model.grass) = state
      model.go(direction)
      uneaten.retain(square => square != model.at)
      if seen.add((model.at, model.grass)) { states.push((model.at, model.grass)) }
    }
  }

  :ungrazable(uneaten)
}

test "the model ewe can match each perfect score, and can't beat it" {
  set_time_limit(120s)
  round = Round.all[each(0..Round.all.size)]
  expect fewest_moves(round.farm()) == round.perfect_score()
}

test "every farm's best route leaves the model ewe no grass" {
  attempt = Round.all[each(0..Round.all.size)].new_attempt()
  var model = Model(attempt.farm)
  for direction in attempt.best_route { model.go(direction) }
  expect model.grass.is_empty()
}

test "the rules agree with the model ewe" (round: Round, lead_in: u8, wander: List<Direction>) {
  attempt = round.new_attempt()
  var model = Model(attempt.farm), position = copy attempt.opening
  for direction in attempt.best_route[..lead_in % attempt.best_route.size] + wander {
    if position.is_clean() { break }
    model.go(direction)
    if moves.step(attempt.farm, position, direction) is some(move) { position = move.to }
    expect position.square == model.at and position.tufts_left() == model.grass.size
    expect model.grass.all(square => position.has_grass(attempt.farm, square))
  }
}

// Between them these have every obstacle to crash into, both before and after the farm is lost.
const treacherous = [
  Plan([5, 2, 2], ["....wSw.._.*w~w.w"]),
  Plan([4, 3], ["...w...~.R.w.", "..w.S..~.C*.."]),
  Plan([2, 5], ["*w._...wS...."]),
]

test "her place and her chances are the model ewe's, who may call the farmer at any time" {
  set_time_limit(120s)
  plan = treacherous[each(0..treacherous.size)]
  var rng = random.new(1), lifts = 0
  for _ in 0..60 {
    var run = attempt.begin(plan) else panic("this farm can be grazed clean")
    var model = Model(run.farm)
    for _ in 0..12 {
      if Direction.all.get(rng.below(6)) is some(direction) {
        _ = run.play(direction)
        model.choose(:step(direction))
      } else {
        if run.call_farmer() is not none { lifts += 1 }
        model.choose(:call_farmer)
      }

      expect run.position().square == model.at and run.position().tufts_left() == model.grass.size
      expect run.route()?.size == model.fewest_with_farmer()
    }
  }

  expect lifts > 5
}

test "valleys have only paths and streams, and streams are only in valleys" {
  course = Round.all[each(0..Round.all.size)].farm()
  for grounds in course.terrain.lanes {
    for row, ground in grounds {
      is_valley = course.row(row).height == 0
      expect ground == :earth or is_valley == (ground == :obstacle(:stream))
    }
  }
}
