// The load all day, as one strip. Each lap of it is a tab, which opens that lap below.
import locale
import widgets/tabs
import ./report { Entry, Lap }
import ./scale { Scale }
import ./shown

pub view DayChart() {
  live seats = shown.day.route.seats
  live range = Scale(shown.entries, @seats)

  <div class="chart">
    <div class="axis" aria-hidden="true">
      for tick in @range.ticks() {
        <span style.top="{@range.percent_down(tick)}%">"{tick}"</span>
      }
    </div>
    <div class="scroller" class.from-start={not shown.is_today}>
      <tabs.Tabs
        id="laps"
        class="strip"
        aria-label="Laps"
        items={shown.laps.map(lap => lap.number)}
        selected={shown.lap.number}
        on.select={shown.pick_lap(value)}
      >
        view label(number) {
          if shown.laps.get(number - 1) is some(lap) { <LapBars lap={lap} range={@range}/> }
        }
      </tabs.Tabs>
    </div>
  </div>
  <ul class="legend">
    <li><i class="key-load"></i>"Corrected load"</li>
    <li><i class="key-curb"></i>"Left behind"</li>
    <li><i class="key-count"></i>"Head count"</li>
    <li><i class="key-taps"></i>"Taps alone"</li>
    <li><i class="key-seats"></i>{@seats.with_noun("seat", "seats")}</li>
  </ul>
}

// The drawing's units are stops across and riders up, and it's stretched to fit its box.
view LapBars(lap: Lap, range: Scale) {
  live stops = shown.day.route.stops.size
  live seats = shown.day.route.seats

  <svg
    viewBox="0 {-range.high} {@stops} {range.span()}"
    preserveAspectRatio="none"
    aria-hidden="true"
  >
    for tick in range.ticks() {
      <line class="grid" x1="0" x2={@stops} y1={-tick} y2={-tick}/>
    }
    for stop, entry in lap.entries {
      waiting = entry.visit.left_behind
      <rect class="load-bar" x="{stop}.06" width="0.88" y={-entry.load} height={entry.load}/>
      if waiting > 0 {
        <rect
          class="curb-bar"
          x="{stop}.06"
          width="0.88"
          y={-entry.load - waiting}
          height={waiting}
        />
      }
    }
    <line class="seats" x1="0" x2={@stops} y1={-@seats} y2={-@seats}/>
    <polyline class="taps" points={taps_line(lap.entries)}/>
    // A line with no length and round ends is a dot that stays round when the drawing is stretched.
    for stop, entry in lap.entries {
      if entry.visit.head_count is some(counted) {
        <path class="count-rim" d="M{stop}.5 {-counted}h0"/>
        <path class="count-dot" d="M{stop}.5 {-counted}h0"/>
      }
    }
  </svg>
  <span class="caption">
    <b>"Lap {lap.number}"</b>
    if lap.entries[0].visit.departed is some(began) { <small>{locale.time(began)}</small> }
  </span>
}

fn taps_line(entries: [Entry]) -> Text {
  var corners = List<Text>()
  for stop, entry in entries {
    corners.push("{stop},{-entry.taps_alone} {stop + 1},{-entry.taps_alone}")
  }

  corners.join(" ")
}
