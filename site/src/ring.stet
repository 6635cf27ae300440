// One lap as a ring. Each wedge is the leg from a stop to the next, and is as deep as its load.
import ./circle
import ./report { Entry, Lap }
import ./scale
import ./shown

const road_radius = 66.0
const inner_radius = 80.0
const outer_radius = 158.0

// With more stops than this, there's no room to write a number at each.
const most_labeled_stops = 18

data Layout { stops: Int, highest: Int }

fn Layout.turn(self, stop: F64) -> F64 { stop / F64(@stops) }

fn Layout.radius(self, riders: Int) -> F64 {
  inner_radius + (outer_radius - inner_radius) * F64(riders) / F64(@highest)
}

fn Layout.wedge(self, stop: Int, from_riders: Int, to_riders: Int) -> Text {
  circle.wedge(
    @turn(F64(stop) + 0.025),
    @turn(F64(stop) + 0.975),
    @radius(from_riders),
    @radius(to_riders),
  )
}

pub view Ring(lap: Lap) {
  live route = shown.day.route
  live layout = Layout {
    stops: @route.stops.size,
    highest: scale.highest_demand(shown.entries, @route.seats),
  }

  <svg
    class="ring"
    viewBox="-168 -168 336 336"
    role="img"
    aria-label="The load around lap {lap.number}"
  >
    for stop in 0..@layout.stops {
      <path class="seats-wedge" d={@layout.wedge(stop, 0, @route.seats)}/>
    }
    for stop, entry in lap.entries { <Leg stop={stop} entry={entry} layout={@layout}/> }
    <circle class="seats" r={@layout.radius(@route.seats)}/>
    <circle class="road" r={road_radius}/>
    for stop in 0..@layout.stops {
      <StopMark
        stop={stop}
        layout={@layout}
        is_here={shown.is_today and lap.entries.get(stop)?.position == shown.day.position()}
      />
    }
    <text class="title" y="-8">"Lap {lap.number}"</text>
    <text class="carried" y="15">"{lap.carried_in} carried in"</text>
  </svg>
}

view Leg(stop: Int, entry: Entry, layout: Layout) {
  live middle = layout.turn(F64(stop) + 0.5)
  live demand = entry.load + entry.visit.left_behind

  <g class="leg-{stop}">
    <path class="load-wedge" d={layout.wedge(stop, 0, entry.load)}/>
    if @demand > entry.load {
      <path class="curb-wedge" d={layout.wedge(stop, entry.load, @demand)}/>
    }
    if entry.visit.head_count is some(counted) {
      dot = circle.point(@middle, layout.radius(counted))
      <circle class="counted" cx={dot.x} cy={dot.y} r="5.5"/>
    }
    if layout.stops <= most_labeled_stops {
      // A shallow wedge can't hold its number, which goes just beyond it.
      top = layout.radius(entry.load)
      fits = top - inner_radius >= 28.0
      at = circle.point(
        @middle,
        if fits { (inner_radius + top) / 2.0 } else { layout.radius(@demand) + 15.0 },
      )
      <text class="figure" class.inside={fits} x={at.x} y={at.y}>"{entry.load}"</text>
    }
  </g>
}

view StopMark(stop: Int, layout: Layout, is_here: Bool) {
  live at = circle.point(layout.turn(F64(stop)), road_radius)
  live is_labeled = is_here or stop % layout.stops.ceil_div(most_labeled_stops) == 0

  <g class="stop" class.here={is_here}>
    <circle cx={@at.x} cy={@at.y} r={if @is_labeled { 9.5 } else { 0.0 }}/>
    if @is_labeled { <text x={@at.x} y={@at.y}>"{stop + 1}"</text> }
  </g>
}
