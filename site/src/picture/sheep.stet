// A sheep, who stands on the origin and faces right.
import ./motion { Stance }

const curls = [
  (-17, -23, 9), (-11, -31, 9), (0, -33, 10), (10, -30, 9), (13, -20, 9), (2, -17, 9),
  (-10, -17, 9),
]

pub view Ewe(stance: Stance) {
  <g class="sheep {stance.name}">
    if stance == :sliding {
      for clod in 0..6 {
        <circle
          class="clod"
          cx={-20 - clod * 3}
          cy={-(clod * 7 % 11)}
          r={2 + clod % 3}
          style.animation-delay="{-clod * 55}ms"
        />
      }
    }
    <g class="legs">
      <path class="hind" d="M -13 -12 v 12 M -7 -12 v 11"/>
      <path class="fore" d="M 7 -12 v 11 M 13 -12 v 12"/>
    </g>
    <Fleece/>
    <rect class="bib" x="-11" y="-32" width="17" height="16" rx="2"/>
    <path class="number" d="M -2.5 -28.5 v 9"/>
    <g class="head">
      <ellipse class="face" cx="25" cy="-29" rx="10.5" ry="7.5" transform="rotate(28 25 -29)"/>
      <ellipse class="face" cx="15" cy="-31" rx="6" ry="2.6" transform="rotate(-18 15 -31)"/>
      <circle class="forelock" cx="20" cy="-38" r="4.5"/>
      <circle class="eye" cx="26" cy="-32" r="2.8"/>
      <circle class="pupil" cx="26.8" cy="-31.8" r="1.4"/>
    </g>
  </g>
}

pub view SleepingRam() {
  <g class="ram">
    <g transform="translate(-3 14)"><Fleece/></g>
    <ellipse class="face" cx="18" cy="-4" rx="10" ry="7" transform="rotate(20 18 -4)"/>
    <path class="horn" d="M 16 -11 a 7.5 7.5 0 1 0 -6 9 a 3.5 3.5 0 0 0 -1 -7"/>
    <path class="lid" d="M 18 -6 q 2.5 3 5 1"/>
    <path class="snore" d="M 20 -26 h 6 l -6 7 h 6"/>
  </g>
}

// The curls are drawn twice, so that only the fleece as a whole has an outline.
view Fleece() {
  for is_outline in [true, false] {
    <g class="wool" class.outlined={is_outline}>
      <circle cx="-26" cy="-26" r="4"/>
      <ellipse cx="-1" cy="-24" rx="16" ry="9"/>
      for i, (x, y, radius) in curls key i { <circle cx={x} cy={y} r={radius}/> }
    </g>
  }
}
