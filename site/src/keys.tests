import test_tabs
import ./helpers { Reading, counter_shown, day_of, open_on, save_count }

with test_tabs

test "a stop can be counted from the keyboard" {
  tab = open_on(day_of([]))
  for key in ["i", "i", "i", "o", "l", "l"] { tab.press(key) }
  expect counter_shown(tab) is Reading { offs: "1", ons: "3", left: "2", .. }
  tab.press("n")
  expect counter_shown(tab) is Reading { stop: "Castle", aboard: "6", .. }
  tab.press("ctrl+z")
  expect counter_shown(tab).stop == "Quay"
  tab.press("ctrl+shift+z")
  tab.press("h")
  expect tab.is_focused("Riders aboard") and tab.value("Riders aboard") == ""
  expect tab.is_visible("Lap 1, between Quay and Castle")
}

test "holding a key down counts one rider" {
  tab = open_on(day_of([]))
  tab.key_down("i")
  tab.key_repeat("i")
  tab.key_up("i")
  expect counter_shown(tab).aboard == "5"
}

test "Undo's key can't move the bus from under a head count" {
  tab = open_on(day_of([]))
  tab.press("n")
  tab.press("h")
  tab.press_in("Cancel", "ctrl+z")
  save_count(tab, 9)
  expect counter_shown(tab) is Reading { stop: "Castle", aboard: "9", .. }
  tab.click("Undo")
  expect counter_shown(tab) is Reading { stop: "Castle", aboard: "4", .. }
}

test "keys count nobody while a dialog is open" {
  tab = open_on(day_of([]))
  tab.press("?")
  tab.press("i")
  tab.click("Got it")
  expect counter_shown(tab).aboard == "4"
}
