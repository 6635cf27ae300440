// The guide's counter: large buttons for the stop that the bus is at.
import icons { Icon }
import ./bus { Bus }
import ./counting
import ./day { Tally }
import ./finding
import ./fingers
import ./history
import ./modal
import ./stop_label { StopLabel }
import ./today
import ./words

pub view Counter() {
  live route = today.day.route
  live position = today.day.position()

  // A touch that acts as it lifts has its default prevented, so no browser can add a click.
  <section
    class="counter dark"
    aria-label="Counter"
    on.touchend={if fingers.have_overlapped { event.prevent_default() }}
  >
    <header>
      <p class="whereabouts">
        "Lap {@route.lap_at(@position)} · Stop {@route.stop_at(@position) + 1} of {@route.stops.size}"
      </p>
      <ThumbButton
        class="ghost small"
        disabled={not history.can_undo}
        on.press={history.step_back()}
      >
        <Icon name={icons.undo_2}/>
        "Undo"
      </ThumbButton>
      <ThumbButton
        class="ghost small icon"
        aria-label="Redo"
        disabled={not history.can_redo}
        on.press={history.step_forward()}
      >
        <Icon name={icons.redo_2}/>
      </ThumbButton>
    </header>
    <div class="blind">
      <h2 aria-live="polite" class.long={today.label_at(@position).text().char_count() > 16}>
        <StopLabel label={today.label_at(@position)}/>
      </h2>
      <div class="line" aria-hidden="true">
        for stop in 0..@route.stops.size {
          <i
            class.passed={stop < @route.stop_at(@position)}
            class.here={stop == @route.stop_at(@position)}
          ></i>
        }
      </div>
    </div>
    <Aboard/>
    <div class="pads">
      <Pad tally={:offs} title="Off" label="Rider off" icon={icons.arrow_down}/>
      <Pad tally={:ons} title="On" label="Rider on" icon={icons.arrow_up}/>
      <Pad
        tally={:left_behind}
        title="Left at the curb"
        label="Left at the curb"
        icon={icons.hand}
      />
    </div>
    <HeadCountButton/>
    <ThumbButton
      class="next"
      aria-label="Next stop"
      aria-describedby="next-name"
      on.press={counting.depart()}
    >
      <span>
        <small>
          if @route.stop_at(@position + 1) == 0 { "Next stop, on a new lap" } else { "Next stop" }
        </small>
        <b id="next-name"><StopLabel label={today.label_at(@position + 1)}/></b>
      </span>
      <Icon name={icons.arrow_right}/>
    </ThumbButton>
  </section>
}

// A button that still acts, once, while the other thumb is down.
view ThumbButton(children: view(), on.press, ...button) {
  <button on.click={on.press()} on.pointerup={if fingers.gets_no_click(event) { on.press() }} ...>
    children()
  </button>
}

view Aboard() {
  live load = today.entries[today.day.position()].load
  live seats = today.day.route.seats

  <div class="aboard">
    <div class="picture">
      <Bus load={@load} seats={@seats}/>
      // The warnings are below the counter, which may be off a short screen.
      if today.is_unsaved or not today.set_aside.is_empty() {
        <div class="sign">
          <b>
            if today.is_unsaved { "Not saved" } else { "Changed in another tab" }
          </b>
          <small>"See below"</small>
        </div>
      }
    </div>
    <p role="status">
      <span><b class="load">"{@load}"</b> " aboard"</span>
      <small class="room" class.full={@load >= @seats}>{describe_room(@seats - @load)}</small>
    </p>
  </div>
}

fn describe_room(free: Int) -> Text {
  if free > 0 { return "{free.with_noun("seat", "seats")} free" }
  if free == 0 { "Every seat taken" } else { "{-free} without a seat" }
}

view Pad(tally: Tally, title: Str, label: Str, icon: icons.Drawing) {
  live count = today.day.tally(tally)

  <div class="pad pad-{tally.name}">
    <ThumbButton
      class="add"
      aria-label={label}
      aria-describedby="tally-{tally.name}"
      on.press={counting.tap(tally, 1)}
    >
      <span><Icon name={icon}/>{title}</span>
      <b id="tally-{tally.name}">"{@count}"</b>
    </ThumbButton>
    <ThumbButton
      class="take-back"
      aria-label="Take back one: {label}"
      disabled={@count == 0}
      on.press={counting.tap(tally, -1)}
    >
      "−1"
    </ThumbButton>
  </div>
}

view HeadCountButton() {
  live unchecked = finding.stops_unchecked(today.day)

  <button
    class="head-count"
    class.overdue={@unchecked >= today.day.route.stops.size}
    aria-label="Head count"
    aria-describedby="last-count"
    on.click={modal.open(:head_count(today.day.stops_made()))}
  >
    <span><Icon name={icons.users}/>"Head count"</span>
    <small id="last-count">
      if @unchecked == 0 { "Up to date" } else { "{words.stops(@unchecked)} since the last" }
    </small>
  </button>
}
