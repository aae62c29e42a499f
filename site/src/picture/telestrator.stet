// The yellow pen with which an analyst scribbles over a big slide.
import math { tau }
import ../rules/farm { Farm }
import ../rules/feats
import ../rules/moves { Move }
import ./layout { Point, line_through }
import ./motion

pub view Scribbles(farm: Farm, move: Move) {
  live track = motion.track(farm.terrain, move)
  live landing = @track[@track.size - 1].moved(0.0, -6.0)

  // The arrow stops short, so that its head is outside the loop.
  live shaft = unsteady(@track[..@track.size - 4])
  live drop = feats.drop_of(move)
  live carry = if feats.overshoots(farm, move) { "{@drop} across!" } else { "{@drop} up!" }

  <g class="scribbles">
    <path class="shaft" pathLength="1" d={line_through(@shaft)}/>
    <path class="barbs" pathLength="1" d={line_through(arrowhead(@shaft))}/>
    <path class="loop" pathLength="1" d={line_through(unsteady(loop_around(@landing, 35.0)))}/>
    <text transform="translate({@track[0].moved(0.0, -26.0).svg()}) rotate(-7)">
      "{@drop} down"
    </text>
    <text transform="translate({@landing.moved(0.0, -66.0).svg()}) rotate(5)">{@carry}</text>
  </g>
}

pub view Ring(center: Point) {
  <g class="scribbles">
    <path pathLength="1" d={line_through(unsteady(loop_around(center, 20.0)))}/>
  </g>
}

fn unsteady(points: [Point]) -> List<Point> {
  List.filled_by(
    points.size,
    i => points[i].moved((F64(i) * 0.7).cos(), 2.0 * (F64(i) * 0.9).sin()),
  )
}

fn arrowhead(shaft: [Point]) -> List<Point> {
  (tip, behind) = (shaft[shaft.size - 1], shaft[shaft.size - 3])
  backward = (behind.y - tip.y).atan2(behind.x - tip.x)
  [toward(tip, backward + 0.6, 24.0), tip, toward(tip, backward - 0.5, 20.0)]
}

// The pen goes round a little more than once, and doesn't meet itself.
fn loop_around(center: Point, radius: F64) -> List<Point> {
  List.filled_by(40, i => toward(center, tau * F64(i) / 33.0, radius + F64(i) / 5.0))
}

fn toward(from: Point, angle: F64, distance: F64) -> Point {
  from.moved(distance * angle.cos(), distance * angle.sin())
}
