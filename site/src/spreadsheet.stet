// A day, or several, as a CSV file, with a row for each call at a stop.
import csv
import ./day { Day }
import ./label { Label, labels }
import ./report { Entry }
import ./route { Route }

const headings: List<Text> = [
  "Lap", "Stop", "Departed", "Tapped off", "Tapped on", "Correction", "Corrected load",
  "Head count", "Left behind", "Load by taps alone",
]

// Excel needs this to read names that aren't ASCII.
const byte_order_mark = "\u{feff}"

pub fn file_name(counted: Day) -> Text {
  if counted.date is some(date) { "bus-counts-{date}.csv" } else { "bus-counts-sample.csv" }
}

pub fn to_csv(counted: Day) -> Text {
  var writer = csv.Writer.for_people(',', [:general, :words])
  writer.write_row(headings)
  named = labels(counted.route)
  for entry in report.entries(counted) { writer.write_row(cells(counted.route, named, entry)) }
  byte_order_mark + writer.take_text()
}

// The days are numbered in the order that they're given.
pub fn days_to_csv(days: [Day]) -> Text {
  var writer = csv.Writer.for_people(',', [:general, :general, :general, :words])
  first_headings: List<Text> = ["Day", "Date"]
  writer.write_row(first_headings + headings)
  for at, counted in days {
    which: List<Text> = ["{at + 1}", counted.date.map(date => "{date}") else ""]
    named = labels(counted.route)
    for entry in report.entries(counted) {
      writer.write_row(copy which + cells(counted.route, named, entry))
    }
  }

  byte_order_mark + writer.take_text()
}

fn cells(on_route: Route, named: [Label], entry: Entry) -> List<Text> {
  visit = entry.visit
  [
    "{on_route.lap_at(entry.position)}",
    named[on_route.stop_at(entry.position)].text(),
    visit.departed.map(time => "{time.hour.zero_pad(2)}:{time.minute.zero_pad(2)}") else "",
    "{visit.offs}",
    "{visit.ons}",
    "{entry.correction}",
    "{entry.load}",
    visit.head_count.map(riders => "{riders}") else "",
    "{visit.left_behind}",
    "{entry.taps_alone}",
  ]
}
