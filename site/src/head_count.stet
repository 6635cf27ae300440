// The dialogs in which a head count is entered, changed or removed.
import widgets/dialog
import ./counting
import ./effect_table { EffectTable }
import ./finding { Finding, any_time, try_head_count }
import ./modal
import ./stop_label { StopLabel }
import ./today
import ./visit { Riders }
import ./words

pub view HeadCountDialog(stops_made: Size) {
  var riders: Riders? = none
  live route = today.day.route
  live earlier = today.day.head_count(stops_made)
  live closes_stop = stops_made > today.day.position()

  <dialog.Dialog aria-label="Head count" on.close={modal.close()}>
    <form on.submit={counting.count_heads(stops_made, @riders else return)}>
      <hgroup>
        <h2>"Head count"</h2>
        <Leg stops_made={stops_made}/>
      </hgroup>
      <label>
        "Riders aboard"
        <input inputmode="numeric" autocomplete="off" required autofocus value={edit @riders}/>
      </label>
      <div class="outcome" role="status">
        if @riders is some(riders) {
          if try_head_count(today.day, stops_made, riders) is some(found) {
            <Preview found={found}/>
          }
          if riders > @route.seats {
            <p class="alert warning">"That's more than the {@route.seats} seats. Is it right?"</p>
          }
        } else if stops_made == 0 {
          <p class="muted">"Type how many were aboard at the start, from 0 to 999."</p>
        } else {
          <p class="muted">"Count everyone on the bus, and type the number from 0 to 999."</p>
        }
      </div>
      if @earlier is some(count) { <p class="muted">"This replaces the count of {count}."</p> }
      if @closes_stop {
        <p class="muted">"Saving moves the counter on to {today.label_at(stops_made).text()}."</p>
      }
      if @riders is some(riders) {
        <EffectTable wanted={:count_heads(stops_made, riders, any_time)}/>
      }
      <footer>
        if @earlier is not none and stops_made > 0 {
          <button
            type="button"
            class="ghost danger remove"
            on.click={modal.open(:removal(stops_made))}
          >
            "Remove"
          </button>
        }
        <button type="button" on.click={modal.close()}>"Cancel"</button>
        <button class="primary" disabled={@riders is none}>"Save count"</button>
      </footer>
    </form>
  </dialog.Dialog>
}

pub view RemovalDialog(stops_made: Size) {
  <dialog.AlertDialog aria-label="Remove the head count" on.close={modal.close()}>
    <form on.submit={counting.remove_head_count(stops_made)}>
      <hgroup>
        if today.day.head_count(stops_made) is some(count) {
          <h2>"Remove the count of {count}?"</h2>
        }
        <Leg stops_made={stops_made}/>
      </hgroup>
      <EffectTable wanted={:remove_head_count(stops_made)}/>
      <footer>
        <button type="button" autofocus on.click={modal.close()}>"Cancel"</button>
        <button class="danger">"Remove count"</button>
      </footer>
    </form>
  </dialog.AlertDialog>
}

view Leg(stops_made: Size) {
  live route = today.day.route

  <p class="leg muted">
    if stops_made == 0 {
      "Before the day's first stop, {today.label_at(0).text()}"
    } else {
      "Lap {@route.lap_at(stops_made - 1)}, between {today.label_at(stops_made - 1).text()} and {today.label_at(stops_made).text()}"
    }
  </p>
}

view Preview(found: Finding) {
  live most_taps = max(found.repaired.map(entry => entry.visit.taps()).max() else 0, 1)

  <p class="verdict">{verdict(found)}</p>
  if found.repaired.any(entry => entry.correction != 0) {
    <ol tabindex="0" aria-label="Corrections">
      for entry in found.repaired {
        <li>
          <span class="name"><StopLabel label={today.label_at(entry.position)}/></span>
          <span class="busy"><i style.width="{100 * entry.visit.taps() / @most_taps}%"></i></span>
          <small class="muted">{entry.visit.taps().with_noun("tap", "taps")}</small>
          <b class.muted={entry.correction == 0}>{words.signed(entry.correction)}</b>
        </li>
      }
    </ol>
  }
}

fn verdict(found: Finding) -> Text {
  if found.discrepancy == 0 { return "That's just what the taps say." }
  direction = if found.discrepancy > 0 { "more" } else { "fewer" }
  gap = "That's {found.discrepancy.abs()} {direction} than the {found.expected} that the taps say."
  since = if found.follows_full_stop { "the last Full stop" } else { "the count before" }
  if found.repaired.size == 1 { return "{gap} It all goes on the one stop since {since}." }
  "{gap} It's spread over the {words.stops(found.repaired.size)} since {since}."
}
