// Where the farmer and the ewe are at each moment of a lift.
import ../rules/farm { Terrain }
import ../rules/moves { Move }
import ./layout { Point }
import ./motion { Pose, between }

// He walks up, picks her up, carries her, puts her down and walks off.
const approach_ms = 600.0
const handling_ms = 350.0

fn carrying_ms(lift: Move) -> F64 {
  400.0 + 130.0 * F64((lift.to.square.row - lift.from.square.row).abs())
}

pub fn duration_ms(lift: Move) -> F64 { 2.0 * (approach_ms + handling_ms) + carrying_ms(lift) }

// How far each stage has got, from 0 to 1.
data Stages { coming: F64, raising: F64, carrying: F64, lowering: F64, going: F64 }

fn stages_of(lift: Move, progress: F64) -> Stages {
  elapsed = progress * duration_ms(lift)
  left = duration_ms(lift) - elapsed
  Stages {
    coming: part_of(elapsed, approach_ms),
    raising: part_of(elapsed - approach_ms, handling_ms),
    carrying: part_of(elapsed - approach_ms - handling_ms, carrying_ms(lift)),
    lowering: 1.0 - part_of(left - approach_ms, handling_ms),
    going: 1.0 - part_of(left, approach_ms),
  }
}

fn part_of(elapsed: F64, duration: F64) -> F64 { (elapsed / duration).clamp(0.0, 1.0) }

pub data FarmerPose { at: Point, facing: Int, is_walking: Bool, opacity: F64 }

// He stops just short of what she's stuck in, and fades in and out a row away from her.
pub fn farmer_at(terrain: Terrain, lift: Move, progress: F64) -> FarmerPose {
  stages = stages_of(lift, progress)
  way = lift.direction.rows
  offset = 1.0 - stages.coming + 0.6 * (1.0 - stages.carrying) - stages.going
  row = between(lift.from.square.row, lift.to.square.row, stages.carrying) + F64(way) * offset
  lane = between(lift.from.square.lane, lift.to.square.lane, stages.carrying)
  FarmerPose {
    at: layout.on_surface(terrain, row, lane),
    facing: if stages.raising > 0.5 and stages.going == 0.0 { way } else { -way },
    is_walking: stages.coming < 1.0 or 0.0 < stages.carrying < 1.0 or stages.going > 0.0,
    opacity: min(2.0 * min(stages.coming, 1.0 - stages.going), 1.0),
  }
}

pub fn ewe_at(terrain: Terrain, lift: Move, progress: F64) -> Pose {
  stages = stages_of(lift, progress)
  way = lift.direction.rows
  (stuck, freed) =
    (motion.resting(terrain, lift.from.square, -way), motion.pose_after(terrain, lift))
  if stages.raising == 0.0 { return stuck }
  if stages.lowering == 1.0 { return freed }

  // He turns her right side up as he takes her.
  under_arm = farmer_at(terrain, lift, progress).at.moved(0.0, -18.0)
  Pose {
    at: stuck.at.toward(under_arm, stages.raising).toward(freed.at, stages.lowering),
    tilt: 180.0 * F64(way) * (stages.raising - 1.0) + freed.tilt * stages.lowering,
    facing: way,
    stance: :carried,
  }
}
