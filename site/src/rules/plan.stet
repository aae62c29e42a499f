// A farm as plain data, from which the farm itself is built.
import json { Json }
import ./farm { Farm, Height, Square, Terrain, find_mark }
import ./marks { Mark }

// Earth on every roof, and a path in every valley.
pub fn bare_lane(roofs: [Int]) -> Text {
  roofs.map(ridge => Mark.earth.text().repeat(2 * ridge - 1)).join(Mark.path.text())
}

// The heights of the roofs from left to right, and a line of marks for each lane from back to
// front.
pub data Plan { roofs: List<Int>, map: List<Text> }
pub Plan is Json

pub fn Plan.new(roofs: [Int], map: [Text]) -> Plan { Plan { roofs, map } }

// Panics if the plan is unfinished.
pub fn Plan.farm(self) -> Farm { Farm(@ridges(), @map) }

// The terrain without its grass, of which an unfinished plan may have too much.
pub fn Plan.buildings(self) -> Terrain {
  mown = @map.map(line => line.replace(Mark.grass.text(), Mark.earth.text()))
  Terrain(@ridges(), mown)
}

fn Plan.ridges(self) -> List<Height> { @roofs.map(ridge => Height(ridge)) }

pub fn Plan.mark_at(self, square: Square) -> Mark? {
  line = try @map.get(square.lane)
  Mark.of(try line.bytes.get(square.row))
}

pub fn Plan.find(self, mark: Mark) -> Square? { find_mark(@map, mark) }

pub fn Plan.green_count(self) -> Int { @count(:grass) + @count(:buttercup) }

pub fn Plan.count(self, mark: Mark) -> Int {
  @map.sum(line => line.bytes.count(symbol => symbol == mark.symbol))
}
