// Who was left behind at each stop on each lap, shaded so that the bad spots stand out.
import extra/data_table
import ./advice { StopDemand }
import ./paging { one_page }
import ./planner
import ./shown

fn columns_for(laps: Int) -> List<data_table.Column> {
  var columns: List<data_table.Column> = [data_table.column("name", "Stop", sortable: false)]
  for lap in 1..=laps {
    columns.push(data_table.column("{lap}", "Lap {lap}", numeric: true, has_data: false))
  }

  columns + [
    data_table.column("left_behind", "All day", sortable: false),
    data_table.column("pickups", "Join here", sortable: false),
  ]
}

pub view CurbTable() {
  live columns = columns_for(shown.laps.size)
  live table = data_table.table(planner.demand, demand => "{demand.stop}", @columns, one_page)
  live worst = max(shown.entries.map(entry => Int(entry.visit.left_behind)).max() else 0, 1)

  <div class="curb-table">
    <h3>"Left at the curb"</h3>
    <data_table.Table
      table={@table}
      label="People left at the curb"
      cards={false}
      class="compact-table pin-first"
    >
      view cell(demand, field) { <Cell demand={demand} field={field} worst={@worst}/> }
    </data_table.Table>
    <p class="muted">
      "“Join here” is how many the extra bus picks up in the day, if it joins at that stop on every lap."
    </p>
  </div>
}

view Cell(demand: StopDemand, field: Str, worst: Int) {
  match field {
    "name" => <span class="name">
      <small>"{demand.stop + 1}"</small> <span>{demand.name}</span>
    </span>
    "left_behind" => <b>"{demand.left_behind}"</b>
    "pickups" => <span class="pickups" class.best={planner.best?.stop == demand.stop}>
      "{demand.pickups}"
    </span>
    else => if people_on_lap(demand, field) is some(people) {
      <span class="heat" class.zero={people == 0} style.--heat="{8 + 50 * people / worst}%">
        "{people}"
      </span>
    }
  }
}

// A lap's column is named by its number. This is none if the bus hasn't got that far.
fn people_on_lap(demand: StopDemand, field: Str) -> Int? {
  demand.by_lap.get(try field.to_int() - 1)
}
