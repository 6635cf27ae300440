// Which dialog is open over the page.
pub type Dialog =
  | head_count(stops_made: Size)
  | removal(stops_made: Size)
  | moved_on
  | new_day
  | route
  | help

pub var current: Dialog? = none

// Whether the page is saying that today can't be kept. That's said in the form for a new day if
// that's open, and otherwise by itself.
pub var says_not_kept = false

pub fn open(wanted: Dialog) {
  close()
  @current = wanted
}

pub fn close() {
  @current = none
  @says_not_kept = false
}

// After another tab's change, a form or a question may be about stops that have gone.
pub fn close_if_about_stops() {
  if @current is some(:head_count(_) | :removal(_) | :moved_on | :route) { close() }
}

pub fn say_not_kept() {
  if @current != :new_day { close() }
  @says_not_kept = true
}
