// The two commentators and the roof inspector, in their headsets and their wool sweaters.

pub view Asgeir() {
  <Portrait>
    <path
      class="ginger"
      d="M 17 27 q 0 22 15 22 t 15 -22 q -4 8 -15 6 q -11 2 -15 -6 M 17 22 q 0 -15 15 -15 t 15 15 q -5 -9 -15 -8 t -15 8"
    />
    <ellipse class="ink" cx="32" cy="38" rx="2.6" ry="1.8"/>
    <path class="line" d="M 23 21 l 6 -2 m 6 0 l 6 2"/>
  </Portrait>
}

pub view Thordis() {
  <Portrait>
    <circle class="silver" cx="32" cy="8" r="6"/>
    <path class="silver" d="M 16 30 q -1 -21 16 -21 t 16 21 q -4 -12 -16 -14 q -12 2 -16 14"/>
    <path class="line" d="M 21 23 h 9 v 6 h -9 Z m 13 0 h 9 v 6 h -9 Z m -4 2 h 4 M 28 37 h 8"/>
  </Portrait>
}

pub view Inspector() {
  <Portrait>
    <path
      class="hard-hat"
      d="M 13 22 v -4 h 3 q 1 -14 16 -14 t 16 14 h 3 v 4 Z M 29 5 v 11 m 6 0 v -11"
    />
    <path class="silver" d="M 22 39 q 2 -8 10 -6 q 8 -2 10 6 q -6 0 -10 -3 q -4 3 -10 3"/>
  </Portrait>
}

view Portrait(children: view()) {
  <svg viewBox="0 0 64 64" aria-hidden="true">
    <path class="sweater" d="M 4 64 q 2 -21 28 -21 t 28 21 Z"/>
    <path
      class="yoke"
      d="M 11 53 l 4 5 l 5 -4 l 3 6 l 5 -4 l 4 5 l 4 -5 l 5 4 l 3 -6 l 5 4 l 4 -5"
    />
    <ellipse class="skin" cx="32" cy="27" rx="15" ry="17"/>
    <circle class="ink" cx="26" cy="26" r="1.5"/>
    <circle class="ink" cx="38" cy="26" r="1.5"/>
    children()
    <path class="line" d="M 14 26 a 18 19 0 0 1 36 0 q 1 13 -9 13"/>
    <path class="pads" d="M 15 24 v 6 M 49 24 v 6 M 41 39 h 1"/>
  </svg>
}
