// A farm as plain data, from which the farm itself is built.
import json { Json }
import ./farm { Farm, Height, Square }

pub table Mark | symbol: u8 | label: Str {
  grass        | 'w'        | "Grass"
  earth        | '.'        | "Earth"
  chimney      | 'C'        | "Chimney"
  ram          | 'R'        | "Ram"
  path         | '_'        | "Path"
  stream       | '~'        | "Stream"
  start        | 'S'        | "Start"
  buttercup    | '*'        | "Buttercup"
}

pub fn Mark.of(symbol: u8) -> Mark? { Mark.all.first_where(mark => mark.symbol == symbol) }

pub fn Mark.is_for_valleys(self) -> Bool { self is :path | :stream }

// Earth on every roof, and a path in every valley.
pub fn bare_lane(roofs: [Int]) -> Text { roofs.map(ridge => ".".repeat(2 * ridge - 1)).join("_") }

// The heights of the roofs from left to right, and a line of marks for each lane from back to
// front.
pub data Plan { roofs: List<Int>, map: List<Text> }
pub Plan is Json

pub fn Plan.new(roofs: [Int], map: [Text]) -> Plan { Plan { roofs, map } }

// Panics if the plan is unfinished.
pub fn Plan.farm(self) -> Farm { Farm(@ridges(), @map) }

// The farm without its grass, which even an unfinished plan has.
pub fn Plan.buildings(self) -> Farm {
  mown = @map.map(line => line.replace("w", "."))
  Farm.unoccupied(@ridges(), mown)
}

fn Plan.ridges(self) -> List<Height> { @roofs.map(ridge => Height(ridge)) }

pub fn Plan.mark_at(self, square: Square) -> Mark? {
  line = try @map.get(square.lane)
  Mark.of(try line.bytes.get(square.row))
}

pub fn Plan.find(self, mark: Mark) -> Square? {
  for lane, line in @map {
    if line.bytes.find(mark.symbol) is some(row) { return Square { row, lane } }
  }

  none
}

pub fn Plan.green_count(self) -> Int { @count(:grass) + @count(:buttercup) }

pub fn Plan.count(self, mark: Mark) -> Int {
  @map.sum(line => line.bytes.count(symbol => symbol == mark.symbol))
}
