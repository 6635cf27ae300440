// Hands the guide a spreadsheet.
import browser
import ./day { Day }
import ./keeping
import ./planner
import ./saved
import ./spreadsheet
import ./today

pub fn offer_day(counted: Day) {
  Files.download(File([spreadsheet.to_csv(counted)], spreadsheet.file_name(counted)))
}

pub fn offer_today() {
  saved.day.catch_up()
  offer_day(today.day)
}

pub fn offer_ticked_days() {
  await keeping.refresh()
  saved.choices.catch_up()
  text = spreadsheet.days_to_csv(planner.ticked_days())
  Files.download(File([text], "bus-counts-ticked-days.csv"))
}
