// Figures as the page words them.
import locale
import time { Date, TimeOfDay }

// A change, with its sign. The minus is the typographer's, which is as wide as the plus.
pub fn signed(change: Int) -> Text {
  if change > 0 { "+{change}" } else if change < 0 { "−{-change}" } else { "0" }
}

pub fn stops(count: Int) -> Text { count.with_noun("stop", "stops") }

pub fn days(count: Int) -> Text { count.with_noun("day", "days") }

// Days may share a date, so each goes by its first departure too.
pub fn when(date: Date?, began: TimeOfDay?) -> Text { "{day_date(date)}, {departure(began)}" }

pub fn day_date(date: Date?) -> Text { date.map(known => locale.date(known)) else "Sample day" }

pub fn departure(at: TimeOfDay?) -> Text { at.map(known => locale.time(known)) else "no departure" }

expect [3, 0, -2].map(signed) == ["+3", "0", "−2"]
