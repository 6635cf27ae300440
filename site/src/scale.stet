// The range of riders that the drawings have to fit. All of a day's laps share it, so they compare.
import ./report { Entry }

pub data Scale { low: Int, high: Int } where low <= 0 < high

// The people left behind are drawn on top of the load.
pub fn highest_demand(entries: [Entry], seats: Int) -> Int {
  max(entries.map(entry => entry.load + entry.visit.left_behind).max() else 0, seats)
}

// The uncorrected line can drift above everything else, or below zero.
pub fn Scale.new(entries: [Entry], seats: Int) -> Scale {
  drifting = entries.map(entry => entry.taps_alone)
  high = max(highest_demand(entries, seats), drifting.max() else 0)
  Scale { low: min(drifting.min() else 0, 0), high: high + high.ceil_div(20) }
}

pub fn Scale.span(self) -> Int { @high - @low }

// How far down the chart a number of riders comes.
pub fn Scale.percent_down(self, riders: Int) -> F64 { 100.0 * F64(@high - riders) / F64(@span()) }

// A few round numbers to label.
pub fn Scale.ticks(self) -> List<Int> {
  var step = 5
  while @span() > 5 * step { step *= 2 }
  var found = List<Int>()
  for multiple in @low / step..=@high / step { found.push(multiple * step) }
  found
}

expect Scale { low: 0, high: 67 }.ticks() == [0, 20, 40, 60]
expect Scale { low: -12, high: 21 }.ticks() == [-10, 0, 10, 20]
