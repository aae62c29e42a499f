import ./season { Round, Weather }

test "any name, weather and farm come back from a link" (
  name: Text,
  weather: Weather,
  round: Round,
) {
  shared = Design.of(Draft { name: "x{name.first_bytes(29)}", weather, plan: round.plan() })
    else panic("this is within the limits")
  expect read(write(shared)) == :farm(shared)
}

test "a link that's cut short anywhere is unreadable" {
  code = write(design.copy_of(:final))
  for size in 0..code.size { expect read(code[..size]) == :unreadable }
}

// Links that have been sent can't be changed, so this spelling has to go on working.
test "a link's spelling" {
  sent = `{"name":"Nýibær","weather":"morning","plan":{"roofs":[3,2],"map":["Swwww~w*w"]}}`
  expect read(codec.base64_url(sent)) == :farm(design.starter)
  expect read(codec.base64_url(sent.replace("[3,", "[9000000000000,"))) == :outside(:height)
}
