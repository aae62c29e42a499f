// A farm as plain data, from which the farm itself is built.
import ./farm { Farm, Height }

pub table Mark | symbol: u8 | label: Str {
  grass        | 'w'        | "Grass"
  earth        | '.'        | "Earth"
  chimney      | 'C'        | "Chimney"
  ram          | 'R'        | "Ram"
  path         | '_'        | "Path"
  stream       | '~'        | "Stream"
  start        | 'S'        | "Start"
  buttercup    | '*'        | "Buttercup"
}

pub fn Mark.of(symbol: u8) -> Mark? { Mark.all.first_where(mark => mark.symbol == symbol) }

pub fn Mark.is_for_valleys(self) -> Bool { self is :path | :stream }

// Earth on every roof, and a path in every valley.
pub fn bare_lane(roofs: [Int]) -> Text { roofs.map(ridge => ".".repeat(2 * ridge - 1)).join("_") }

// The heights of the roofs from left to right, and a line of marks for each lane from back to
// front.
pub data Plan { roofs: List<Int>, map: List<Text> }

pub fn Plan.new(roofs: [Int], map: [Text]) -> Plan { Plan { roofs, map } }

pub fn Plan.farm(self) -> Farm { Farm(@roofs.map(ridge => Height(ridge)), @map) }

pub fn Plan.count(self, mark: Mark) -> Int {
  @map.sum(line => line.bytes.count(symbol => symbol == mark.symbol))
}
