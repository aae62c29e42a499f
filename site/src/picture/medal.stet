import ../rules/standings { Prize }

pub view Medal(prize: Prize) {
  <svg class="{prize.name}" viewBox="-20 -30 40 50" aria-hidden="true">
    <path class="ribbon" d="M -12 -32 L 0 -8 L 12 -32"/>
    <path class="ribbon white" d="M -12 -32 L 0 -8 L 12 -32"/>
    <path class="ribbon red" d="M -12 -32 L 0 -8 L 12 -32"/>
    <circle cy="3" r="15"/>
    <text y="9.5">"{Int(prize) + 1}"</text>
  </svg>
}
