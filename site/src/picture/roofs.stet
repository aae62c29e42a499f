// The squares of the roofs, and what stands on them.
import ../rules/farm { Farm, Square, Terrain }
import ../rules/marks { Mark }
import ../rules/moves { Position }
import ../rules/plan { Plan }
import ./layout
import ./sheep { Ewe, SleepingRam }

type Surface = grass | mud | dry | path | water

fn surface_of(terrain: Terrain, square: Square, is_green: Bool) -> Surface {
  row = terrain.row(square.row)
  if is_green { return :grass }
  if terrain.obstacle(square) == :stream { return :water }
  if row.height == 0 { :path } else if row.downhill == 0 { :dry } else { :mud }
}

pub view Roofs(farm: Farm, position: Position) {
  live green = farm.terrain.squares().filter(square => position.has_grass(farm, square))

  <Turf terrain={farm.terrain} green={@green} buttercup={farm.buttercup}/>
}

// `terrain` has the plan's buildings.
pub view PlannedRoofs(plan: Plan, terrain: Terrain) {
  live green = terrain.squares().filter(square => plan.mark_at(square) is some(:grass | :buttercup))

  <Turf terrain={terrain} green={@green} buttercup={plan.find(:buttercup)}/>
}

view Turf(terrain: Terrain, green: [Square], buttercup: Square?) {
  <g class="squares">
    for lane in 0..terrain.lanes.size {
      for row in 0..terrain.rows.size {
        square = Square { row, lane }
        <Patch
          terrain={terrain}
          square={square}
          surface={surface_of(terrain, square, green.has(square))}
        />
      }
    }
  </g>
  <Obstacles terrain={terrain}/>
  if buttercup is some(square) and green.has(square) {
    <g transform="translate({layout.center(terrain, square).svg()})"><Buttercup/></g>
  }
}

view Patch(terrain: Terrain, square: Square, surface: Surface) {
  live downhill = terrain.row(square.row).downhill

  <g class="square {surface.name}" class.shaded={@downhill > 0} class.level={@downhill == 0}>
    <path class="ground" d={layout.outline(terrain, square)}/>
    <g transform="translate({layout.center(terrain, square).svg()}) skewY({@downhill * 39})">
      <Texture surface={surface}/>
    </g>
  </g>
}

view Texture(surface: Surface) {
  match surface {
    :grass => for (x, y) in [(-14, 14), (13, 15), (0, 3), (-9, -10), (18, -8)] key x {
      <path class="blades" d="M {x} {y} q -1 -5 -5 -8 m 5 8 v -11 m 0 11 q 1 -5 5 -8"/>
    }
    :mud => <path class="shine" d="M -12 -11 h 22 m 5 0 h 3 M -18 1 h 4 m 5 0 h 25 M -19 13 h 20"/>
    :dry => <path
      class="stubble"
      d="M -13 15 v -3 M 9 17 v -3 M 0 3 v -3 M -8 -10 v -3 M 16 -7 v -3"
    />
    :path => <path
      class="stones"
      d="M -9 -15 h 8 m 15 1 h 4 M -15 1 h 3 m 15 0 h 10 M -17 17 h 8 m 15 -1 h 4"
    />
    :water => <path class="ripples" d="M -9 -24 l -12 48 M 5 -20 l -11 44 M 21 -26 l -13 50"/>
  }
}

table surface_under(mark: Mark) -> Surface {
  :grass or :buttercup => :grass
  :path                => :path
  :stream              => :water
  else                 => :mud
}

// One square by itself, to show what a brush paints.
pub view Swatch(mark: Mark) {
  <svg class="swatch {surface_under(mark).name}" viewBox="-32 -32 64 64" aria-hidden="true">
    <rect class="ground" x="-31" y="-31" width="62" height="62" rx="7"/>
    match mark {
      :chimney => <g transform="translate(-1 8)"><Chimney/></g>
      :ram => <g transform="translate(2 10) scale(0.9)"><SleepingRam/></g>
      :start => <g transform="translate(-2 19) scale(0.85)"><Ewe stance={:standing}/></g>
      :buttercup => <g transform="translate(0 15) scale(1.2)"><Buttercup/></g>
      else => <Texture surface={surface_under(mark)}/>
    }
  </svg>
}

view Obstacles(terrain: Terrain) {
  for lane in 0..terrain.lanes.size {
    for row in 0..terrain.rows.size {
      place = "translate({layout.center(terrain, Square { row, lane }).svg()})"
      match terrain.obstacle(Square { row, lane }) {
        some(:chimney) => <g transform={place}><Chimney/></g>
        some(:ram) => <g transform="{place} rotate({terrain.row(row).downhill * 20})">
          <SleepingRam/>
        </g>
        else => continue
      }
    }
  }
}

view Chimney() {
  <g class="chimney">
    <path class="side" d="M 12 16 l 7 -12 v -32 l -7 10 Z"/>
    <rect class="stack" x="-16" y="-18" width="28" height="34"/>
    <path
      class="mortar"
      d="M -16 -7 h 28 M -16 4 h 28 M -3 -18 v 11 M -8 -7 v 11 M 5 -7 v 11 M -2 4 v 12"
    />
    <path class="cap" d="M -18 -17 l 7 -12 h 32 l -7 12 Z"/>
    <path class="flue" d="M -11 -20 l 4 -6 h 21 l -4 6 Z"/>
    for puff in 0..3 {
      <circle class="smoke" cx="2" cy="-30" r="6" style.animation-delay="{-puff}s"/>
    }
  </g>
}

pub view Buttercup() {
  <g class="buttercup">
    <path class="stem" d="M 0 8 q -3 -12 0 -24 M -1 2 q 6 -2 8 -8"/>
    for petal in 0..5 {
      <circle class="petal" cy="-27" r="6" transform="rotate({petal * 72} 0 -20)"/>
    }
    <circle class="heart" cy="-20" r="3.6"/>
  </g>
}
