// Where the ewe is at each moment of a move. Everything is a function of how far the move has got,
// from 0 to 1, so it can be run forward, backward or slowly.
import math { pi }
import ../rules/farm { Farm, Square }
import ../rules/moves { Move }
import ./layout { Point }

pub type Stance = standing | walking | chewing | sliding | upended | carried | cheering

// `tilt` is in degrees, and `facing` is 1 for right or -1 for left.
pub data Pose { at: Point, tilt: F64, facing: Int, stance: Stance }

// A move is a step, then any sliding, and then any chewing.
const step_ms = 170.0
const chew_ms = 150.0

fn sliding_ms(move: Move) -> F64 {
  if move.travel == :walk { return 0.0 }
  300.0 + 150.0 * F64((move.to.square.row - move.entry.row).abs())
}

pub fn duration_ms(move: Move) -> F64 {
  if move.is_lift() { return 2.0 * (approach_ms + handling_ms) + carrying_ms(move) }
  step_ms + sliding_ms(move) + if move.is_mouthful() { chew_ms } else { 0.0 }
}

pub fn has_arrived(move: Move, progress: F64) -> Bool {
  progress * duration_ms(move) >= step_ms + sliding_ms(move)
}

pub fn pose_at(farm: Farm, move: Move, progress: F64) -> Pose {
  if move.is_lift() { return lifted(farm, move, progress) }
  elapsed = progress * duration_ms(move)
  if elapsed < step_ms { return stepping(farm, move, elapsed / step_ms) }
  if not has_arrived(move, progress) {
    // She speeds up all the way down, and slows all the way up.
    return sliding(farm, move, (1.0 - (pi * (elapsed - step_ms) / sliding_ms(move)).cos()) / 2.0)
  }

  pose = pose_after(farm, move)
  if move.is_mouthful() { Pose { ..pose, stance: :chewing } } else { pose }
}

pub fn pose_after(farm: Farm, move: Move) -> Pose {
  pose = resting(farm, move.to.square, final_facing(farm, move))
  if move.to.is_clean() { Pose { ..pose, stance: :cheering } } else { pose }
}

pub fn resting(farm: Farm, square: Square, facing: Int) -> Pose {
  at = layout.center(farm, square).moved(0.0, -perch(farm, square))
  if farm.is_blocked(square) { return Pose { at, tilt: 0.0, facing, stance: :upended } }
  Pose { at, tilt: standing_tilt(farm, F64(square.row)), facing, stance: :standing }
}

fn stepping(farm: Farm, move: Move, part: F64) -> Pose {
  row = between(move.from.square.row, move.entry.row, part)
  lane = between(move.from.square.lane, move.entry.lane, part)
  Pose {
    at: layout.on_surface(farm, row, lane).moved(0.0, -8.0 * (pi * part).sin()),
    tilt: standing_tilt(farm, row),
    facing: if move.direction.rows == 0 { final_facing(farm, move) } else { move.direction.rows },
    stance: :walking,
  }
}

// Her pose once she has covered this part of the distance. A slide's valley is halfway along it.
pub fn sliding(farm: Farm, move: Move, part: F64) -> Pose {
  row = between(move.entry.row, move.to.square.row, part)
  climbed = max(2.0 * part - 1.0, 0.0)
  air = if move.travel is :slide(drop) { 6.0 + 19.0 * F64(drop) } else { 0.0 }
  lift = air * (pi * climbed).sin() + perch(farm, move.to.square) * climbed
  Pose {
    at: layout.on_surface(farm, row, F64(move.entry.lane)).moved(0.0, -lift),
    tilt: slope_angle(farm, row),
    facing: final_facing(farm, move),
    stance: :sliding,
  }
}

// In a lift the farmer walks up, picks her up, carries her, puts her down and walks off.
const approach_ms = 600.0
const handling_ms = 350.0

fn carrying_ms(lift: Move) -> F64 {
  400.0 + 130.0 * F64((lift.to.square.row - lift.from.square.row).abs())
}

// How far each of those has got, from 0 to 1.
data Stages { coming: F64, raising: F64, carrying: F64, lowering: F64, going: F64 }

fn stages_of(lift: Move, progress: F64) -> Stages {
  elapsed = progress * duration_ms(lift)
  left = duration_ms(lift) - elapsed
  Stages {
    coming: part_of(elapsed, approach_ms),
    raising: part_of(elapsed - approach_ms, handling_ms),
    carrying: part_of(elapsed - approach_ms - handling_ms, carrying_ms(lift)),
    lowering: 1.0 - part_of(left - approach_ms, handling_ms),
    going: 1.0 - part_of(left, approach_ms),
  }
}

fn part_of(elapsed: F64, duration: F64) -> F64 { (elapsed / duration).clamp(0.0, 1.0) }

pub data FarmerPose { at: Point, facing: Int, is_walking: Bool, opacity: F64 }

// He stops just short of what she's stuck in, and fades in and out a row away from her.
pub fn farmer_at(farm: Farm, lift: Move, progress: F64) -> FarmerPose {
  stages = stages_of(lift, progress)
  way = lift.direction.rows
  offset = 1.0 - stages.coming + 0.6 * (1.0 - stages.carrying) - stages.going
  row = between(lift.from.square.row, lift.to.square.row, stages.carrying) + F64(way) * offset
  lane = between(lift.from.square.lane, lift.to.square.lane, stages.carrying)
  FarmerPose {
    at: layout.on_surface(farm, row, lane),
    facing: if stages.raising > 0.5 and stages.going == 0.0 { way } else { -way },
    is_walking: stages.coming < 1.0 or 0.0 < stages.carrying < 1.0 or stages.going > 0.0,
    opacity: min(2.0 * min(stages.coming, 1.0 - stages.going), 1.0),
  }
}

fn lifted(farm: Farm, lift: Move, progress: F64) -> Pose {
  stages = stages_of(lift, progress)
  way = lift.direction.rows
  (stuck, freed) = (resting(farm, lift.from.square, -way), pose_after(farm, lift))
  if stages.raising == 0.0 { return stuck }
  if stages.lowering == 1.0 { return freed }

  // He turns her right side up as he takes her.
  under_arm = farmer_at(farm, lift, progress).at.moved(0.0, -18.0)
  Pose {
    at: stuck.at.toward(under_arm, stages.raising).toward(freed.at, stages.lowering),
    tilt: 180.0 * F64(way) * (stages.raising - 1.0) + freed.tilt * stages.lowering,
    facing: way,
    stance: :carried,
  }
}

// After a change of lane she looks down the slope, if there is one.
fn final_facing(farm: Farm, move: Move) -> Int {
  if move.travel is :walk | :lift and move.direction.rows != 0 { return move.direction.rows }
  if farm.row(move.entry.row).downhill < 0 { -1 } else { 1 }
}

// How far above its square an obstacle holds her.
fn perch(farm: Farm, square: Square) -> F64 {
  match farm.obstacle(square) {
    some(:chimney) => 38.0
    some(:rival) => 34.0
    else => 0.0
  }
}

fn slope_angle(farm: Farm, row: F64) -> F64 {
  40.0 * (layout.surface_height(farm, row - 0.5) - layout.surface_height(farm, row + 0.5))
}

// On her feet, she stays more upright than the slope.
fn standing_tilt(farm: Farm, row: F64) -> F64 { 0.55 * slope_angle(farm, row) }

fn between(from: Int, to: Int, part: F64) -> F64 { F64(from) + F64(to - from) * part }

// Evenly spaced points along a slide or a skid, from where it starts to where it ends.
pub fn track(farm: Farm, move: Move) -> List<Point> {
  List.filled_by(25, i => sliding(farm, move, F64(i) / 24.0).at)
}
