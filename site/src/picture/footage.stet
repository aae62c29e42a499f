// The film of any move, whether she makes it or the farmer does. It's a function of how far the
// move has got, from 0 to 1, so it can be run forward, backward or slowly.
import ../rules/farm { Terrain }
import ../rules/moves { Move, Position }
import ./lifting { FarmerPose }
import ./motion { Pose }

// `position` has the grass that's drawn.
pub data Snapshot { ewe: Pose, farmer: FarmerPose?, position: Position }

pub fn duration_ms(move: Move) -> F64 {
  if move.is_lift() { lifting.duration_ms(move) } else { motion.duration_ms(move) }
}

pub fn snapshot(terrain: Terrain, move: Move, progress: F64) -> Snapshot {
  if move.is_lift() {
    // A lift changes no grass, so either end of it will do.
    Snapshot {
      ewe: lifting.ewe_at(terrain, move, progress),
      farmer: lifting.farmer_at(terrain, move, progress),
      position: move.to,
    }
  } else {
    // A tuft stays until she gets to it.
    Snapshot {
      ewe: motion.pose_at(terrain, move, progress),
      farmer: none,
      position: if motion.has_arrived(move, progress) { move.to } else { move.from },
    }
  }
}
