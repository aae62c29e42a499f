import ./plan { Plan }

fn topics(roofs: [Int], lane: Str, directions: [Direction]) -> List<Topic> {
  var run = attempt.begin(Plan(roofs, [lane])) else panic("this farm can be grazed clean")
  var found: List<Topic> = [topic(run)]
  for direction in directions {
    _ = run.play(direction)
    found.push(topic(run))
  }

  found
}

test "the story of a win" {
  route: List<Direction> = [:right, :right, :right, :right, :left, :right, :left, :left]
  expect topics([3, 2], "Swwww~w*w", route) == [
    :welcome, :play(:bite), :play(:ridge_bite), :play(:bite), :play(:opens_run),
    :play(:buttercup), :play(:one_left), :play(:stroll), :clean,
  ]
}

test "the story of a loss" {
  expect topics([3, 2], "Swwww~w*w", [:right, :left, :right])[2..]
    == [:chances_gone(:just_now), :chances_gone(:earlier)]
}

test "obstacles are named when she clears them, and when she doesn't" {
  expect topics([4, 3], "....S..~.C*w.", [:left, :right]).last() == :play(:clears_chimney)
  expect topics([4, 3], "...S...~.R.*.", [:right]).last() == :play(:clears_ram)
  expect topics([4, 3], "....S..~.C*..", [:right]).last() == :needs_farmer(:chimney)
}

test "a crash ends her chances only once the farmer has been" {
  var run =
    attempt.begin(Plan([4, 3], ["....S..~.C*.."])) else panic("this farm can be grazed clean")
  _ = run.play(:right)
  _ = run.call_farmer()
  expect topic(run) == :play(:carried)
  _ = run.play(:right)
  expect topic(run) == :chances_gone(:stuck(:chimney))
}
