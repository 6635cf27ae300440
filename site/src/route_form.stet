// The dialogs for starting a new day, and for changing the route of the one under way.
import icons { Icon }
import extra/sortable { Sortable }
import widgets/dialog
import ./counting
import ./draft { Draft, StopDraft, read_number }
import ./keeping
import ./modal
import ./not_kept { NotKept }
import ./today
import ./visit { Riders }

pub view NewDayDialog() {
  // Another tab may change the day meanwhile, so this keeps what the form opened with.
  var at_first = if today.day.is_sample() { Draft.blank() } else { Draft.of(today.day.route) }
  var typed = @at_first
  var typed_opening = "0"
  live opening = Riders.of(try read_number(@typed_opening))
  live is_changed = @typed != @at_first or @typed_opening != "0"

  <FormDialog label="A new day" is_changed={@is_changed}>
    <form on.submit={await keeping.start_day(@typed.to_route() else return, @opening else return)}>
      <h2>"A new day"</h2>
      if today.day.is_worth_keeping() and not modal.says_not_kept {
        <p class="muted">"The day that this ends will be kept."</p>
      }
      <RouteName typed={edit @typed}/>
      <div class="pair">
        <SeatsField typed={edit @typed}/>
        <label>
          "Aboard at the start" <input inputmode="numeric" required value={edit @typed_opening}/>
        </label>
      </div>
      <FullBox typed={edit @typed}/>
      <StopList typed={edit @typed}/>
      if modal.says_not_kept { <NotKept/> }
      <Buttons accept="Start counting" problem={problem_with(@typed, @opening)}/>
    </form>
  </FormDialog>
}

pub view RouteDialog() {
  var typed = Draft.of(today.day.route)
  live is_fixed = today.day.has_begun()
  live problem = if @is_fixed and @typed.stops.any(stop => stop.name.is_blank()) {
    some("Every stop needs a name.")
  } else {
    problem_with(@typed, 0)
  }

  <FormDialog label="The route" is_changed={@typed != Draft.of(today.day.route)}>
    <form on.submit={counting.change_route(@typed.to_route() else return)}>
      <h2>"The route"</h2>
      <RouteName typed={edit @typed}/>
      <SeatsField typed={edit @typed}/>
      <FullBox typed={edit @typed}/>
      if @is_fixed { <FixedStops typed={edit @typed}/> } else { <StopList typed={edit @typed}/> }
      <Buttons accept="Save route" problem={@problem}/>
    </form>
  </FormDialog>
}

// Escape asks before it drops anything that's been typed.
view FormDialog(label: Str, is_changed: Bool, children: view()) {
  var is_asking = false

  // As a task, this takes its question away if another tab's change closes the form.
  task ask {
    run while @is_asking

    drops = await dialog.confirm(
      "Drop what you've typed?",
      accept: "Drop it",
      decline: "Go on",
      is_destructive: true,
    )
    if drops { modal.close() }
    @is_asking = false
  }

  <dialog.AlertDialog
    aria-label={label}
    on.close={if is_changed { @is_asking = true } else { modal.close() }}
  >
    children()
  </dialog.AlertDialog>
}

fn problem_with(typed: Draft, opening: Riders?) -> Str? {
  if typed.seat_count() is none { return "Say how many seats the bus has, from 1 to 999." }
  if opening is none { return "Say how many riders are aboard, from 0 to 999." }
  if typed.to_route() is none { return "Name at least two stops." }
  none
}

view RouteName(edit typed: Draft) {
  <label>
    "Route name" <input placeholder="My route" autocomplete="off" value={edit @typed.name}/>
  </label>
}

view SeatsField(edit typed: Draft) {
  <label>"Seats on the bus" <input inputmode="numeric" required value={edit @typed.seats}/></label>
}

view FullBox(edit typed: Draft) {
  <label>
    <input type="checkbox" checked={edit @typed.only_leaves_when_full}/>
    "We only leave people when full"
  </label>
}

view StopList(edit typed: Draft) {
  fn add_stop() {
    if not @typed.is_full() { Window.focus("stop-{@typed.add_stop()}") }
  }

  // Enter goes down the list, so that a whole route can be typed without starting the day early.
  fn leave(id: Int) {
    at = @typed.stops.find_where(stop => stop.id == id) else return
    if @typed.stops.get(at + 1) is some(next) { Window.focus("stop-{next.id}") } else { add_stop() }
  }

  <fieldset>
    <legend>"Stops, in the order that the bus calls"</legend>
    <Sortable
      items={@typed.stops}
      id={stop => stop.id}
      name={stop => stop.name}
      label="Stops"
      by_handle_only
      on.move={value.apply(edit @typed.stops, stop => stop.id)}
    >
      view row(stop) {
        number = (@typed.stops.find_where(other => other.id == stop.id) else 0) + 1
        <div class="stop">
          <StopField
            stop={stop}
            number={number}
            on.rename={@typed.rename_stop(stop.id, value)}
            on.keydown.enter.prevent={leave(stop.id)}
          />
          <button
            type="button"
            class="ghost icon"
            aria-label="Remove stop {number}"
            on.click={@typed.stops.retain(other => other.id != stop.id)}
          >
            <Icon name={icons.x}/>
          </button>
        </div>
      }
    </Sortable>
    <button type="button" class="add" disabled={@typed.is_full()} on.click={add_stop()}>
      <Icon name={icons.plus}/>
      "Add a stop"
    </button>
  </fieldset>
}

view FixedStops(edit typed: Draft) {
  <fieldset>
    <legend>"Stops"</legend>
    <p class="muted">
      "Counting has begun, so stops can only be renamed. Start a new day to add, remove or move one."
    </p>
    for at, stop in @typed.stops {
      <StopField stop={stop} number={at + 1} on.rename={@typed.rename_stop(stop.id, value)}/>
    }
  </fieldset>
}

view StopField(stop: StopDraft, number: Int, on.rename: Text, ...input) {
  <input
    id="stop-{stop.id}"
    aria-label="Stop {number}"
    placeholder="Stop {number}"
    autocomplete="off"
    value={stop.name}
    on.input={on.rename(value)}
    ...
  />
}

view Buttons(accept: Str, problem: Str?) {
  <footer>
    <p class="problem muted" role="status">{problem else ""}</p>
    <button type="button" on.click={modal.close()}>"Cancel"</button>
    <button class="primary" disabled={problem is not none}>{accept}</button>
  </footer>
}
