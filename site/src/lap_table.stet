// One lap, stop by stop, with the guide's own taps beside what was corrected.
import icons { Icon }
import locale
import extra/data_table
import ./modal
import ./paging { one_page }
import ./report { Entry, Lap }
import ./shown
import ./today
import ./words

// The rows stay in the route's order, in which each load follows from the one above.
fn column(field: Str, label: Str, numeric: Bool = true) -> data_table.Column {
  data_table.column(field, label, numeric: numeric, has_data: false)
}

pub view LapTable(lap: Lap) {
  live columns = [
    column("stop", "Stop", numeric: false),
    column("offs", "Off"),
    column("ons", "On"),
    column("correction", "Fix"),
    column("load", "Load"),
    column("left_behind", "Left"),
    column("head_count", "Count"),
  ]
  live table = data_table.table(lap.entries, entry => "{entry.position}", @columns, one_page)

  <div class="lap-table">
    if lap.number == 1 { <OpeningCount/> }
    <data_table.Table
      table={@table}
      label="Lap {lap.number}, stop by stop"
      cards={false}
      class="compact-table"
    >
      view cell(entry, field) { <Cell entry={entry} field={field}/> }
    </data_table.Table>
    <p class="muted">
      "Off and On are the taps, just as they were made. Fix is the riders added or taken off to match the head counts, and to keep the load from going below zero."
      if shown.day.route.only_leaves_when_full {
        " Where people were left, it makes the load match the seats, unless you counted heads there."
      }
    </p>
  </div>
}

view OpeningCount() {
  <div class="opening">
    "Aboard at the start"
    if shown.is_today {
      <button
        class="count made"
        aria-label="Change the {today.day.opening} aboard at the start"
        on.click={modal.open(:head_count(0))}
      >
        "{today.day.opening}"
      </button>
    } else {
      <b class="kept-count">"{shown.day.opening}"</b>
    }
  </div>
}

view Cell(entry: Entry, field: Str) {
  match field {
    "stop" => <StopName entry={entry}/>
    "offs" => <span class="offs">"{entry.visit.offs}"</span>
    "ons" => <span class="ons">"{entry.visit.ons}"</span>
    "correction" => <span class="fix" class.zero={entry.correction == 0}>
      {words.signed(entry.correction)}
    </span>
    "load" => <span class="load-cell">
      if entry.is_full { <small class="full-mark">"Full"</small> }
      <b class="leaving">"{entry.load}"</b>
    </span>
    "left_behind" => <span class="waiting" class.zero={entry.visit.left_behind == 0}>
      "{entry.visit.left_behind}"
    </span>
    else => if shown.is_today {
      if entry.position < today.day.position() { <CountButton entry={entry}/> }
    } else if entry.visit.head_count is some(riders) {
      <b class="kept-count">"{riders}"</b>
    }
  }
}

view StopName(entry: Entry) {
  live route = shown.day.route

  <span class="stop-name">
    <small class="stop-number">"{@route.stop_at(entry.position) + 1}"</small>
    <span>{@route.name_at(entry.position)}</span>
    <small class="departed">
      if entry.visit.departed is some(time) {
        {locale.time(time)}
      } else if shown.is_today {
        "now"
      } else {
        "end"
      }
    </small>
  </span>
}

view CountButton(entry: Entry) {
  live name = today.label_at(entry.position).text()

  <button
    class="count"
    class.made={entry.visit.head_count is not none}
    aria-label={match entry.visit.head_count {
      some(riders) => "Change the head count of {riders} after {@name}"
      none => "Add a head count after {@name}"
    }}
    on.click={modal.open(:head_count(entry.position + 1))}
  >
    if entry.visit.head_count is some(riders) { "{riders}" } else { <Icon name={icons.plus}/> }
  </button>
}
