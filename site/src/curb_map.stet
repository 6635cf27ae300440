// The route as a loop, with a blot for those left at each stop, and the extra bus's run inside it.
import icons { Icon }
import ./advice { Advice, StopDemand }
import ./circle
import ./planner
import ./shown

const road_radius = 108.0
const run_radius = 72.0

// With more stops than this, names would run into each other, so every few stops get a number.
const most_named_stops = 14
const longest_name = 15

pub view CurbMap(best: Advice) {
  live stops = planner.demand.size
  live worst = planner.demand.map(demand => demand.left_behind).max() else 0
  live from = F64(best.stop) / F64(@stops)
  live to = F64(best.stop + planner.shown_bus.reach - 1) / F64(@stops)
  live join = circle.point(@from, run_radius)

  <svg
    class="map"
    viewBox="-245 -160 490 320"
    role="img"
    aria-label="Where people were left, and the extra bus's run"
  >
    <circle class="road" r={road_radius}/>
    for demand in planner.demand {
      <StopBlot
        demand={demand}
        stops={@stops}
        worst={@worst}
        is_joining={demand.stop == best.stop}
      />
    }
    if @to > @from {
      end = circle.point(@to, run_radius)
      <path class="run" d={circle.arc(@from, @to, run_radius)}/>
      <path
        class="arrow"
        d="M-4 -9L11 0L-4 9Z"
        transform="translate({end.x} {end.y}) rotate({@to * 360.0})"
      />
    }
    <g class="joining" transform="translate({@join.x} {@join.y})">
      <circle r="15"/>
      <Icon name={icons.bus_front} x="-9" y="-9" width="18" height="18"/>
    </g>
    <text class="total" y="-8">"{best.left_behind}"</text>
    <text class="unit" y="18">"left behind"</text>
  </svg>
}

view StopBlot(demand: StopDemand, stops: Int, worst: Int, is_joining: Bool) {
  live turn = F64(demand.stop) / F64(stops)
  live at = circle.point(@turn, road_radius)
  live beside = circle.point(@turn, road_radius + 27.0)
  live radius = blot_radius(demand.left_behind, worst, stops)
  live suffix = shown.label_at(demand.stop).suffix()

  <g class="place-{demand.stop}">
    <circle
      class={if demand.left_behind > 0 { "blot" } else { "quiet" }}
      cx={@at.x}
      cy={@at.y}
      r={@radius}
    />
    if @radius >= 8.0 {
      <text class="people" x={@at.x} y={@at.y}>"{demand.left_behind}"</text>
    }
    <text
      class="name"
      class.chosen={is_joining}
      x={@beside.x}
      y={@beside.y}
      text-anchor={anchor(@beside.x)}
    >
      if stops <= most_named_stops and not @suffix.is_empty() {
        // There's no room beside the name, so the number goes under it. Both keep clear of the
        // blot.
        <tspan dy={if @beside.y < 0.0 { -13 } else { 0 }}>
          {label(demand, stops)}
        </tspan>
        <tspan x={@beside.x} dy="15">{@suffix}</tspan>
      } else {
        {label(demand, stops)}
      }
    </text>
  </g>
}

// A blot's area is in proportion to its people, but it's never too small to see.
fn blot_radius(people: Int, worst: Int, stops: Int) -> F64 {
  if people == 0 { return 3.5 }
  largest = (340.0 / F64(stops)).clamp(10.0, 21.0)
  max(largest * (F64(people) / F64(worst)).sqrt(), 4.5)
}

fn anchor(x: F64) -> Literal {
  if x > 10.0 { "start" } else if x < -10.0 { "end" } else { "middle" }
}

fn label(demand: StopDemand, stops: Int) -> Text {
  if stops > most_named_stops {
    return if demand.stop % stops.ceil_div(20) == 0 { "{demand.stop + 1}" } else { "" }
  }

  if demand.name.char_count() <= longest_name { return demand.name }
  var start = ""
  for letter in demand.name.chars {
    if start.char_count() < longest_name - 2 { start.push_char(letter) }
  }

  "{start.trim()}…"
}
