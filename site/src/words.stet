// Figures as the page words them.

// A change, with its sign. The minus is the typographer's, which is as wide as the plus.
pub fn signed(change: Int) -> Text {
  if change > 0 { "+{change}" } else if change < 0 { "−{-change}" } else { "0" }
}

pub fn riders(count: Int) -> Text { count.with_noun("rider", "riders") }

pub fn stops(count: Int) -> Text { count.with_noun("stop", "stops") }

expect [3, 0, -2].map(signed) == ["+3", "0", "−2"]
