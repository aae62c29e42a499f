// The television picture.
import ./picture/gables { Gables, Hay }
import ./picture/landscape { Backdrop, Crowd }
import ./picture/layout
import ./picture/roofs { Roofs }
import ./picture/sheep { Ewe }
import ./rules/season { Round }

pub view Screen(round: Round) {
  live attempt = round.new_attempt()
  live frame = layout.wide_shot(@attempt.farm)

  <div class="screen {round.weather.name}">
    <Backdrop weather={round.weather}/>
    <svg
      class="scene"
      viewBox="{@frame.x} {@frame.y} {@frame.width} {@frame.height}"
      preserveAspectRatio="xMidYMax meet"
      role="img"
      aria-label="The roofs of {round.place}"
    >
      <Hay farm={@attempt.farm} row={-1}/>
      <Roofs farm={@attempt.farm} position={@attempt.opening}/>
      <Gables farm={@attempt.farm}/>
      <Hay farm={@attempt.farm} row={@attempt.farm.rows.size}/>
      <Crowd frame={@frame} is_cheering={false}/>
      <g
        class="ewe"
        transform="translate({layout.center(@attempt.farm, @attempt.farm.start).svg()})"
      >
        <Ewe stance={:standing}/>
      </g>
    </svg>
  </div>
}
