// The country behind the farm, and the crowd in front of it. The weather sets their colors.
import ../rules/season { Weather }
import ./layout { Frame, ground_y }

pub view Backdrop(weather: Weather) {
  <svg
    class="backdrop"
    viewBox="0 0 1600 700"
    preserveAspectRatio="xMidYMid slice"
    aria-hidden="true"
  >
    if weather == :aurora { <NightSky/> } else { <DaySky/> }
    <path class="snow" d="M 520 400 Q 800 170 1080 240 T 1500 400 Z"/>
    <path
      class="far"
      d="M 0 420 V 260 l 90 -50 h 170 l 70 70 l 80 20 l 110 70 l 240 -30 l 130 30 l 210 -50 l 110 -20 l 110 -120 l 40 12 l 90 110 l 150 40 V 420 Z"
    />
    <path
      class="snow"
      d="M 54 230 l 36 -20 h 170 l 36 36 l -40 -14 l -22 26 l -26 -28 l -34 22 l -24 -22 l -36 26 l -14 -26 Z M 1272 232 l 48 -52 l 40 12 l 40 49 l -38 -20 l -16 26 l -22 -32 Z"
    />
    <path
      class="near"
      d="M 0 420 V 340 q 120 -30 230 20 t 260 44 H 1150 q 150 -10 240 -44 t 210 -10 V 420 Z"
    />
    <rect class="fjord" y="402" width="1600" height="70"/>
    <path class="field" d="M 0 440 q 200 -24 420 6 t 600 6 t 580 -14 V 700 H 0 Z"/>
    <path class="meadow" d="M 0 540 q 300 -50 700 -10 t 900 -20 V 700 H 0 Z"/>
    <g transform="translate(1490 440)">
      <path class="church" d="M 0 0 v -40 h 14 v 20 h 38 v 20 Z"/>
      <path class="church-roof" d="M -3 -40 l 10 -20 l 10 20 Z M 14 -20 v -13 h 33 l 8 13 Z"/>
    </g>
    if weather == :drizzle {
      for i in 0..44 {
        <path class="rain" d="M {i * 41} {-(i * 37 % 90)} l -170 800"/>
      }
    }
  </svg>
}

view DaySky() {
  <circle class="sun" cx="1130" cy="190" r="46"/>
  for (x, y) in [(430, 170), (900, 120), (1380, 140)] key x {
    <path
      class="cloud"
      style.animation-delay="{-x / 30}s"
      d="M {x} {y} a 20 20 0 0 1 24 -26 a 32 32 0 0 1 60 -6 a 24 24 0 0 1 40 14 a 10 10 0 0 1 10 18 Z"
    />
  }
}

view NightSky() {
  for i in 0..70 {
    <circle class="star" cx={i * 379 % 1600} cy={i * i * 53 % 330} r={0.8 + F64(i % 3) * 0.5}/>
  }
  <defs>
    <linearGradient id="lights" x2="0" y2="1">
      <stop offset="0" stop-color="#b06cff" stop-opacity="0"/>
      <stop offset="0.55" stop-color="#4dffb0" stop-opacity="0.5"/>
      <stop offset="1" stop-color="#4dffb0" stop-opacity="0"/>
    </linearGradient>
  </defs>
  for i in 0..81 {
    <rect
      class="lights"
      fill="url(#lights)"
      x={i * 20}
      y={45.0 + 50.0 * (F64(i) / 8.0).sin() + 14.0 * (F64(i) / 2.7).sin()}
      width="20"
      height="210"
      style.animation-delay="{-i * 140}ms"
    />
  }
}

const sponsors = [
  "SKYR", "HAY: GRASS, LATER", "BANK OF EWE", "WOOL. YOU HAVE IT", "ÞETTA REDDAST", "VISIT A FJORD",
  "RAM & SONS ROOFING",
]

// This is wider than the frame, for a screen that shows more than the frame does.
pub view Crowd(frame: Frame, is_cheering: Bool) {
  <g transform="translate({frame.x + frame.width / 2.0} {ground_y})" aria-hidden="true">
    for i in 0..21 {
      <g class="hoarding" class.odd={i % 2 == 1} transform="translate({(i - 10) * 170} 14)">
        <rect x="-85" width="170" height="25"/>
        <text y="17">{sponsors[i % sponsors.size]}</text>
      </g>
    }
    <g class.cheering={is_cheering}>
      for i in 0..61 {
        <g transform="translate({(i - 30) * 56 + i * i % 17} {80 + i * 5 % 8})">
          <Spectator seat={i}/>
        </g>
      }
    </g>
  </g>
}

view Spectator(seat: Int) {
  <g class="spectator fleece-{seat * seat % 7 % 3}" style.animation-delay="{-seat * 70}ms">
    if seat % 6 == 2 {
      <g transform="translate(22 -40) rotate(10)">
        <path class="pole" d="M 0 0 v 44"/>
        <rect class="flag" width="25" height="18"/>
        <path class="cross" d="M 0 9 h 25 M 9 0 v 18"/>
        <path class="cross inner" d="M 0 9 h 25 M 9 0 v 18"/>
      </g>
    }
    <path
      class="ears"
      d="M -20 -19 q 6 -8 12 -4 a 8.5 9 0 0 1 16 0 q 6 -4 12 4 q -6 3 -11 0 v 12 h -18 v -12 q -5 3 -11 0"
    />
    <path
      class="fleece"
      d="M -24 14 a 10 10 0 0 1 2 -18 a 9 9 0 0 1 13 -8 a 12 12 0 0 1 18 0 a 9 9 0 0 1 13 8 a 10 10 0 0 1 2 18 Z M -6 -27 a 6 5 0 1 1 0 0.1"
    />
  </g>
}
