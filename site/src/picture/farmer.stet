// The farmer, in his sweater. Whatever is drawn inside him goes under his arm.
import ./lifting { FarmerPose }

pub view Farmer(pose: FarmerPose?, children: view()) {
  if pose is some(shown) {
    <Layer pose={shown}>
      <g class="farmer" class.striding={shown.is_walking}>
        <g class="leg">
          <path class="trousers" d="M -5 -40 v 28"/><path class="boot" d="M -5 -13 v 10 h 6"/>
        </g>
        <g class="leg other">
          <path class="trousers" d="M 5 -40 v 28"/><path class="boot" d="M 5 -13 v 10 h 6"/>
        </g>
        <path class="sweater" d="M -17 -36 v -36 q 0 -16 17 -16 t 17 16 v 36 Z"/>
        <path
          class="yoke"
          d="M -16 -72 l 4 5 l 4 -5 l 4 5 l 4 -5 l 4 5 l 4 -5 l 4 5 l 4 -5 M -12 -81 q 12 9 24 0"
        />
        <circle class="skin" cx="2" cy="-95" r="11"/>
        <path class="beard" d="M -7 -94 q 9 5 20 1 q 0 13 -10 13 t -10 -14"/>
        <circle class="eye" cx="7" cy="-97" r="1.4"/>
        <path class="cap" d="M -10 -99 q 0 -11 12 -11 q 9 0 11 7 l 7 3 Z"/>
      </g>
    </Layer>
  }
  children()
  if pose is some(shown) {
    <Layer pose={shown}>
      <path class="sleeve" d="M -11 -70 q -11 20 -3 38"/>
      <path class="yoke" d="M -19 -36 l 9 -3"/>
      <circle class="skin" cx="-11" cy="-27" r="5"/>
    </Layer>
  }
}

view Layer(pose: FarmerPose, children: view()) {
  <g
    class="layer"
    opacity={pose.opacity}
    transform="translate({pose.at.svg()}) scale({pose.facing} 1) translate(0 15)"
  >
    children()
  </g>
}
