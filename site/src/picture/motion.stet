// Where the ewe is at rest, and at each moment of a walk, a skid or a slide.
import math { pi }
import ../rules/farm { Square, Terrain }
import ../rules/moves { Move }
import ./layout { Point }

pub type Stance = standing | walking | chewing | sliding | upended | carried | cheering

// `tilt` is in degrees, and `facing` is 1 for right or -1 for left.
pub data Pose { at: Point, tilt: F64, facing: Int, stance: Stance }

// A move is a step, then any sliding, and then any chewing.
const step_ms = 170.0
const chew_ms = 150.0

fn sliding_ms(move: Move) -> F64 {
  if move.travel == :walk { return 0.0 }
  300.0 + 150.0 * F64((move.to.square.row - move.entry.row).abs())
}

pub fn duration_ms(move: Move) -> F64 {
  step_ms + sliding_ms(move) + if move.is_mouthful() { chew_ms } else { 0.0 }
}

pub fn has_arrived(move: Move, progress: F64) -> Bool {
  progress * duration_ms(move) >= step_ms + sliding_ms(move)
}

pub fn pose_at(terrain: Terrain, move: Move, progress: F64) -> Pose {
  elapsed = progress * duration_ms(move)
  if elapsed < step_ms { return stepping(terrain, move, elapsed / step_ms) }
  if not has_arrived(move, progress) {
    // She speeds up all the way down, and slows all the way up.
    return sliding(terrain, move, (1.0 - (pi * (elapsed - step_ms) / sliding_ms(move)).cos()) / 2.0)
  }

  pose = pose_after(terrain, move)
  if move.is_mouthful() { Pose { ..pose, stance: :chewing } } else { pose }
}

pub fn pose_after(terrain: Terrain, move: Move) -> Pose {
  pose = resting(terrain, move.to.square, final_facing(terrain, move))
  if move.to.is_clean() { Pose { ..pose, stance: :cheering } } else { pose }
}

pub fn resting(terrain: Terrain, square: Square, facing: Int) -> Pose {
  at = layout.center(terrain, square).moved(0.0, -perch(terrain, square))
  if terrain.is_blocked(square) { return Pose { at, tilt: 0.0, facing, stance: :upended } }
  Pose { at, tilt: standing_tilt(terrain, F64(square.row)), facing, stance: :standing }
}

fn stepping(terrain: Terrain, move: Move, part: F64) -> Pose {
  row = between(move.from.square.row, move.entry.row, part)
  lane = between(move.from.square.lane, move.entry.lane, part)
  Pose {
    at: layout.on_surface(terrain, row, lane).moved(0.0, -8.0 * (pi * part).sin()),
    tilt: standing_tilt(terrain, row),
    facing: if move.direction.rows == 0 {
      final_facing(terrain, move)
    } else {
      move.direction.rows
    },
    stance: :walking,
  }
}

// Her pose once she has covered this part of the distance. A slide's valley is halfway along it.
pub fn sliding(terrain: Terrain, move: Move, part: F64) -> Pose {
  row = between(move.entry.row, move.to.square.row, part)
  climbed = max(2.0 * part - 1.0, 0.0)
  air = if move.travel is :slide(drop) { 6.0 + 19.0 * F64(drop) } else { 0.0 }
  height = air * (pi * climbed).sin() + perch(terrain, move.to.square) * climbed
  Pose {
    at: layout.on_surface(terrain, row, F64(move.entry.lane)).moved(0.0, -height),
    tilt: slope_angle(terrain, row),
    facing: final_facing(terrain, move),
    stance: :sliding,
  }
}

// After a change of lane she looks down the slope, if there is one.
fn final_facing(terrain: Terrain, move: Move) -> Int {
  if move.travel is :walk | :lift and move.direction.rows != 0 { return move.direction.rows }
  if terrain.row(move.entry.row).downhill < 0 { -1 } else { 1 }
}

// How far above its square an obstacle holds her.
fn perch(terrain: Terrain, square: Square) -> F64 {
  match terrain.obstacle(square) {
    some(:chimney) => 38.0
    some(:ram) => 34.0
    else => 0.0
  }
}

fn slope_angle(terrain: Terrain, row: F64) -> F64 {
  40.0 * (layout.surface_height(terrain, row - 0.5) - layout.surface_height(terrain, row + 0.5))
}

// On her feet, she stays more upright than the slope.
fn standing_tilt(terrain: Terrain, row: F64) -> F64 { 0.55 * slope_angle(terrain, row) }

pub fn between(from: Int, to: Int, part: F64) -> F64 { F64(from) + F64(to - from) * part }

// Evenly spaced points along a slide or a skid, from where it starts to where it ends.
pub fn track(terrain: Terrain, move: Move) -> List<Point> {
  List.filled_by(25, i => sliding(terrain, move, F64(i) / 24.0).at)
}
