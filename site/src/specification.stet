// The builder's fields: the farm's name, its weather and its shape.
import icons { Icon }
import ./rules/design { max_width }
import ./rules/edits { Edit }
import ./rules/season { Weather }
import ./workshop

pub view Specification() {
  <div class="specification">
    <Name/>
    <Weathers/>
    <Shape/>
  </div>
}

view Name() {
  live broken = workshop.draft.broken_limit()

  <label>
    <span class="heading">"Name"</span>
    <input
      aria-label="Name"
      aria-invalid={@broken is not none}
      autocomplete="off"
      value={workshop.draft.name}
      on.input={workshop.rename(value)}
    />
    if @broken is some(limit) { <small class="fault" role="alert">{limit.rule}</small> }
  </label>
}

view Weathers() {
  <div role="group" aria-label="Weather">
    <p class="heading">"Weather"</p>
    <div class="weathers">
      for weather in Weather.all {
        <button
          class="plain {weather.name}"
          aria-pressed={weather == workshop.draft.weather}
          on.click={workshop.set_weather(weather)}
        >
          <i></i>{weather.name}
        </button>
      }
    </div>
  </div>
}

view Shape() {
  live plan = workshop.draft.plan

  <div class="shape" role="group" aria-label="Shape" tabindex="-1">
    <p class="heading">
      "Shape " <small>"{@plan.map[0].size} squares across, of {max_width} at most"</small>
    </p>
    <div class="measure">
      <span>"Lanes"</span>
      <Alter label="Remove the back lane" change={:remove_lane}><Icon name={icons.minus}/></Alter>
      <b>"{@plan.map.size}"</b>
      <Alter label="Add a lane" change={:add_lane}><Icon name={icons.plus}/></Alter>
    </div>
    for roof, ridge in @plan.roofs key roof {
      <div class="measure">
        <span>"Roof {roof + 1}"</span>
        <Alter label="Lower roof {roof + 1}" change={:lower(roof)}>
          <Icon name={icons.minus}/>
        </Alter>
        <b>"{ridge} high"</b>
        <Alter label="Raise roof {roof + 1}" change={:raise(roof)}><Icon name={icons.plus}/></Alter>
        <Alter label="Remove roof {roof + 1}" change={:remove_roof(roof)}>
          <Icon name={icons.trash_2}/>
        </Alter>
      </div>
    }
    <Alter label="Add a roof" change={:add_roof}><Icon name={icons.house_plus}/>"Add a roof"</Alter>
  </div>
}

view Alter(label: Str, change: Edit, children: view()) {
  <button
    aria-label={label}
    disabled={not workshop.allows(change)}
    on.click={workshop.make(change)}
  >
    children()
  </button>
}
