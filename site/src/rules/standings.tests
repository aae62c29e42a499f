test "she wins a tie, and loses a place with the next move" {
  expect [20, 22, 23, 28, 29, 40, 41].map(moves => prize(moves, 20))
    == [:gold, :gold, :silver, :silver, :bronze, :bronze, :rosette]
}

test "her prize always matches her place in the table" {
  moves = each(20..45)
  expect standings(moves, 20)[Int(prize(moves, 20))].sheep == "Sóley"
}
