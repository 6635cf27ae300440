import test_tabs
import ./helpers { day_of, open_on, start_new_day, town, worked_day }

test "the download has every stop's taps and corrections" with test_tabs {
  tab = open_on(worked_day())
  tab.click("Download")
  tab.set_storage_full(true)
  start_new_day(tab)
  tab.click("Download its counts")
  expect tab.downloads().size == 2 and tab.downloads()[0] == tab.downloads()[1]
  expect tab.downloads()[0].name == "bus-counts-2027-01-08.csv"
  expect tab.downloads()[0].body.starts_with([0xef, 0xbb, 0xbf])  // `text()` drops this mark.
  expect tab.downloads()[0].text().replace("\"", "").lines() == [
    "Lap,Stop,Departed,Tapped off,Tapped on,Correction,Corrected load,Head count,Left behind,Load by taps alone",
    "1,Quay,09:00,0,10,2,16,,0,14",
    "1,Castle,09:10,1,4,1,20,,3,17",
    "1,Zoo,09:20,5,0,1,16,16,0,12",
    "2,Quay,09:30,2,6,-1,19,,2,16",
    "2,Castle,09:40,1,1,0,19,,7,16",
    "2,Zoo,09:50,10,2,-1,10,,0,8",
    "3,Quay,10:00,1,3,-1,11,11,0,10",
    "3,Castle,,0,0,0,11,,0,10",
  ]
}

test "a stop's name can't run as a formula, or break its row" {
  counted = day_of([], Route { ..town, stops: ["=1+1, North", "Zoo"] })
  written = each(to_csv(counted), days_to_csv([counted]))
  expect written.contains("\"'=1+1, North\"")
}
