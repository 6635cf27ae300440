// What the page says of counts that a reload would lose. It goes below the counter, where it can't
// cover a button or move one from under a thumb.
import ./downloads
import ./today

pub view UnsavedWarnings() {
  if today.is_unsaved {
    <div class="alert danger unsaved" role="alert">
      <p>
        <b>"Today isn't saved, "</b>
        "so a reload would lose counts. The browser's storage may be full. Make room, and your next tap saves it all."
      </p>
      <button on.click={downloads.offer_day(today.day)}>"Download today's counts"</button>
    </div>
  }
  if today.set_aside.first() is some(lost) {
    <div class="alert warning set-aside" role="alert" key={today.set_aside.size}>
      <p>
        <b>"Another tab changed the day, "</b>
        "and its counts stand, so check which stop the counter is at. This tab's own counts will go if you reload."
      </p>
      <button on.click={downloads.offer_day(lost)}>"Download this tab's counts"</button>
      <button on.click={today.drop_set_aside()}>"Drop them"</button>
    </div>
  }
}
