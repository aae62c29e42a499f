// A farm as plain data, from which the farm itself is built.
import ./farm { Farm, Height }

// The heights of the roofs from left to right, and a line of marks for each lane from back to
// front.
pub data Plan { roofs: List<Int>, map: List<Text> }

pub fn Plan.new(roofs: [Int], map: [Text]) -> Plan { Plan { roofs, map } }

pub fn Plan.farm(self) -> Farm { Farm(@roofs.map(ridge => Height(ridge)), @map) }
