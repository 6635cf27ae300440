// What New day and Redo say when the browser won't store the day that they would end.
import widgets/dialog
import ./downloads
import ./modal

pub view NotKept() {
  // A long route's form may be scrolled anywhere.
  task come_into_view { Window.scroll_to("not-kept") }

  <p class="alert danger" id="not-kept" role="alert">
    <span>
      "This day can't be kept, since the browser's storage is full or turned off. Nothing has changed. "
      <button type="button" class="link" on.click={downloads.offer_today()}>
        "Download its counts"
      </button>
    </span>
  </p>
}

pub view NotKeptDialog() {
  <dialog.AlertDialog aria-label="The day can't be kept" on.close={modal.close()}>
    <div class="stack">
      <h2>"Redo can't start the new day"</h2>
      <NotKept/>
      <button class="primary" autofocus on.click={modal.close()}>"Stay on this day"</button>
    </div>
  </dialog.AlertDialog>
}
