// What a stop is called. A route may call at one place twice, and the name alone wouldn't say
// which.
import unicode
import ./route { Route }

// The number is there only if another stop has the same name.
pub data Label { name: Text, number: Int? }

pub fn labels(on_route: Route) -> List<Label> {
  spec names = on_route.stops
  claim result.size == names.size
  claim every stop, label in result {
    is_shared = any other in 0..names.size {
      other != stop and unicode.name_key(names[other]) == unicode.name_key(names[stop])
    }

    label.name == names[stop] and label.number == if is_shared { some(stop + 1) } else { none }
  }

  keys = on_route.stops.map(name => unicode.name_key(name))
  List.filled_by(keys.size, stop => Label {
    name: on_route.stops[stop],
    number: if keys[..stop].has(keys[stop]) or keys[stop + 1..].has(keys[stop]) {
      stop + 1
    } else {
      none
    },
  })
}

pub fn Label.suffix(self) -> Text { @number.map(number => " (stop {number})") else "" }

pub fn Label.text(self) -> Text { @name + @suffix() }
