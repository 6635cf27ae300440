// The question that Next stop asks, when a head count has only just moved the counter on.
import widgets/dialog
import ./counting
import ./modal
import ./today

// The second half of a double press may land on Leave, so that's out of use for this long.
const double_press_time = 800ms

pub view MovedOnDialog() {
  var can_leave = false
  live name = today.label_at(today.day.position()).text()

  task wait_out_double_press {
    await sleep(double_press_time)
    @can_leave = true
  }

  <dialog.AlertDialog aria-label="Stay or leave" on.close={modal.close()}>
    <div class="stack">
      <h2>"The head count has already moved you on to {@name}."</h2>
      <p class="muted">"Stay at this stop to count its riders, or leave it with no taps?"</p>
      <button class="primary" autofocus on.click={modal.close()}>"Stay at this stop"</button>
      <button disabled={not @can_leave} on.click={counting.depart_anyway()}>
        "Leave with no taps"
      </button>
    </div>
  </dialog.AlertDialog>
}
