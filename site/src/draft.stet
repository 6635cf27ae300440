// A route while it's being typed, when it may not be a valid one yet.
import unicode
import ./route { Route, Seats, max_stops, min_stops }

// The id lets a row keep its field and the focus while it's moved.
pub data StopDraft { key id: Int, name: Text }

pub data Draft {
  name: Text,
  stops: List<StopDraft>,
  seats: Text,
  only_leaves_when_full: Bool = false,
}

pub fn Draft.blank() -> Draft {
  Draft { name: "", stops: List.filled_by(4, id => StopDraft { id, name: "" }), seats: "" }
}

pub fn Draft.of(original: Route) -> Draft {
  stops = List.filled_by(original.stops.size, id => StopDraft { id, name: original.stops[id] })
  Draft {
    name: original.name,
    stops,
    seats: "{original.seats}",
    only_leaves_when_full: original.only_leaves_when_full,
  }
}

pub fn Draft.is_full(self) -> Bool { @stops.size >= max_stops }

// Returns the new stop's id.
pub fn Draft.add_stop(edit self) -> Int {
  id = (@stops.map(stop => stop.id).max() else 0) + 1
  @stops.push(StopDraft { id, name: "" })
  id
}

pub fn Draft.rename_stop(edit self, id: Int, name: Str) {
  if edit @stops.first_where(stop => stop.id == id) is some(stop) { stop.name = name }
}

// The forms keep a number as its text, since a field that's tied to a number drops one that's out
// of range at the next click. The digits may be those of any script.
pub fn read_number(typed: Str) -> Int? {
  var plain = ""
  for letter in unicode.trim(typed).chars {
    plain.add(unicode.digit_value(letter).map(digit => "{digit}") else "{letter}")
  }

  plain.to_int()
}

expect [" 12 ", "１２", "٣", "-1", "2.5", ""].map(typed => read_number(typed))
  == [some(12), some(12), some(3), some(-1), none, none]

pub fn Draft.seat_count(self) -> Seats? { Seats.of(try read_number(@seats)) }

// Rows that were left blank are skipped.
pub fn Draft.to_route(self) -> Route? {
  names = @stops.filter(stop => not stop.name.is_blank()).map(stop => Text(stop.name.trim()))
  if not (min_stops <= names.size <= max_stops) { return none }
  Route {
    name: if @name.is_blank() { "My route" } else { @name.trim() },
    stops: names,
    seats: try @seat_count(),
    only_leaves_when_full: @only_leaves_when_full,
  }
}
