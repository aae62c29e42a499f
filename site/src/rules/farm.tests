import sim
import tasks

const sample = Farm([3, 2], ["Sw.Cw~w*R", "....._w.."])

test "roofs stand shoulder to shoulder, with one valley between them" {
  expect sample.terrain.rows.map(row => Int(row.height)) == [1, 2, 3, 2, 1, 0, 1, 2, 1]
  expect sample.terrain.rows.map(row => Int(row.downhill)) == [-1, -1, 0, 1, 1, 0, -1, 0, 1]
}

test "a map gives each square its ground, and each tuft its own number" {
  expect sample.start == Square { row: 0, lane: 0 }
  expect sample.buttercup == Square { row: 7, lane: 0 }
  expect sample.terrain.tuft_count == 5
  expect sample.ground(sample.start) == :earth
  expect sample.ground(sample.buttercup) == :turf(3)
  expect sample.ground(Square { row: 6, lane: 1 }) == :turf(4)
  expect sample.obstacle(Square { row: 3, lane: 0 }) == :chimney
  expect sample.obstacle(Square { row: 5, lane: 0 }) == :stream
  expect sample.obstacle(Square { row: 8, lane: 0 }) == :ram
  expect sample.obstacle(Square { row: 5, lane: 1 }) is none
}

test "there is hay on all four sides" {
  (row, lane) = each((-1, 0), (9, 0), (0, -1), (0, 2))
  expect sample.obstacle(Square { row, lane }) == :hay
}

test "a slope's height is the number of rows from it down to a valley" (roofs: List<Height>) {
  terrain = Terrain { ..sample.terrain, rows: rows_of(roofs) }
  for index, row in terrain.rows {
    if row.downhill == 0 { continue }
    for fallen in 0..=row.height {
      expect terrain.row(index + row.downhill * fallen).height == row.height - fallen
    }
  }
}

fn is_refused(roofs: [Height], map: [Str]) -> Bool {
  sim.allow_panics(1)
  _ = tasks.isolated(() => Farm(roofs, map)) catch _ { return true }
  false
}

test "a map is refused if its valley has more than a path or a stream, or its roof has a stream" {
  expect not is_refused([2, 2], ["S.._.*.", "wCR~wCR"])
  expect is_refused([2, 2], ["S.._.*.", each("...w...", "...C...", "...R...", "..~_...")])
}

test "a map with no start or no buttercup has a terrain, but is refused as a farm" {
  line = each("w.._.*.", "Sw._.w.")
  expect Terrain([2, 2], [line]).tuft_count == 2 and is_refused([2, 2], [line])
}

test "a map is refused if it has more tufts than there are bits" {
  expect is_refused([9, 9], ["Swwwwwwwwwwwwwwww_wwwwwwwwwwwwwww*w"])
}
