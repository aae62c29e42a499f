// What television measures about a move.
import ./farm { Farm, Obstacle }
import ./moves { Move, along_run }

// The rows that she fell in a slide. A walk or a skid has no drop.
pub fn drop_of(move: Move) -> Int {
  if move.travel is :slide(drop) { drop } else { 0 }
}

pub fn is_big_slide(move: Move) -> Bool { drop_of(move) >= 2 }

pub fn is_crash(farm: Farm, move: Move) -> Bool { farm.is_blocked(move.to.square) }

// Whether the highlights linger on a move.
pub fn is_showpiece(farm: Farm, move: Move) -> Bool { is_big_slide(move) or is_crash(farm, move) }

// Whether a slide carried her past a ridge, so that she ended lower than she began.
pub fn overshoots(farm: Farm, move: Move) -> Bool {
  farm.row(move.to.square.row).height < drop_of(move)
}

// Her speed through the valley in km/h, if a row is a meter high and wet earth has no friction.
pub fn top_speed(drop: Int) -> F64 { (2.0 * 9.81 * F64(drop)).sqrt() * 3.6 }

// Whether a slide took her right over this kind of obstacle.
pub fn clears(farm: Farm, move: Move, obstacle: Obstacle) -> Bool {
  any rows in 1..2 * drop_of(move) { farm.obstacle(along_run(farm, move.entry, rows)) == obstacle }
}

pub fn takes_buttercup(farm: Farm, move: Move) -> Bool {
  move.is_mouthful() and move.to.square == farm.buttercup
}
