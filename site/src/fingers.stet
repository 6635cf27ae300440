// A browser sends no click for a touch that overlapped another, and a guide may well count with two
// thumbs. This tells the counter which touches it has to act on by itself.
import browser

// This lasts from when a second finger lands until the next touch or click that begins alone.
pub var have_overlapped = false

pub fn notice_press(press: PointerEvent) {
  heard = browser.event_of(press.handle) else panic("a press is noticed as it happens")
  pointer = heard.as<browser.PointerEvent>() else panic("a press is a pointer's event")
  @have_overlapped = not pointer.is_primary
}

pub fn gets_no_click(release: PointerEvent) -> Bool { release.touch and @have_overlapped }
