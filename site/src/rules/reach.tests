test "two low roofs with three lanes of grass have 207,782 positions" {
  set_time_limit(120s)
  expect positions(Farm([2, 2], ["www_w*w", "www_www", "Sww_www"]), 250_000)?.size == 207_782
}

test "a farm with just as many positions as the limit isn't over it" {
  course = Farm([3, 3], ["Swwww~C*www"])
  expect never_eaten(course, 16) == [] and never_eaten(course, 15) is none
}

test "a ewe who's walled in has one position" {
  expect positions(Farm([2, 2], ["SC._.*."]), 1)?.size == 1
}
