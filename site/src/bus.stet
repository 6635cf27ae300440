// An open-top bus that fills with riders as the real one does.

const riders_per_deck = 9

// The bus only looks empty or full when it is.
fn figures_drawn(load: Int, seats: Int) -> Int {
  places = 2 * riders_per_deck
  if load >= seats { places } else { min((load * places).ceil_div(seats), places - 1) }
}

expect [0, 1, 24, 47, 48, 60].map(load => figures_drawn(load, 48)) == [0, 1, 9, 17, 18, 18]

pub view Bus(load: Int, seats: Int) {
  live figures = figures_drawn(load, seats)

  <svg viewBox="0 0 164 86" aria-hidden="true">
    // Sightseers fill the open deck first, from the front.
    for place in 0..riders_per_deck {
      <Rider x={146 - place * 16} y={9} tint={place % 4} is_aboard={place < @figures}/>
    }
    <path class="body" d="M4 22h150q6 0 6 6v42q0 5-5 5H8q-4 0-4-4z"/>
    <rect class="glass" x="10" y="37" width="130" height="19" rx="3"/>
    <path class="glass" d="M144 37h16v22l-16-3z"/>
    for place in 0..riders_per_deck {
      <Rider
        x={131 - place * 14}
        y={44}
        tint={(place + 2) % 4}
        is_aboard={place + riders_per_deck < @figures}
      />
    }
    <rect class="body" x="6" y="56" width="137" height="8"/>
    <rect class="trim" x="4" y="27" width="156" height="4"/>
    <rect class="trim" x="155" y="63" width="5" height="5" rx="1"/>
    for x in [36, 126] {
      <circle class="tire" cx={x} cy="75" r="10"/>
      <circle class="hub" cx={x} cy="75" r="4"/>
    }
  </svg>
}

view Rider(x: Int, y: Int, tint: Int, is_aboard: Bool) {
  <g class="rider tint-{tint}" class.aboard={is_aboard}>
    <circle cx={x} cy={y} r="4"/>
    <rect x={x - 6} y={y + 5} width="12" height="12" rx="5"/>
  </g>
}
