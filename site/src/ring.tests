import test_tabs { BrowserTab, css }
import ./helpers { open_on, pick_lap, worked_day }

with test_tabs

// A wedge's path has its outer arc and then its inner one, each beginning with its radius.
fn radii(tab: BrowserTab, selector: Str) -> List<Text> {
  path = tab.attribute(css(selector), "d") else ""
  path.split('A').list()[1..].map(part => Text(part.cut(' ').0))
}

test "a lap's wedges are as deep as its loads" {
  // The day's highest demand is 26, so each rider is 3 units deep, from a radius of 80.
  tab = open_on(worked_day())
  pick_lap(tab, 2)
  expect tab.texts(css(".ring .figure")) == ["19", "19", "10"]
  expect radii(tab, ".leg-1 .load-wedge") == ["137.0", "80.0"]
  expect radii(tab, ".leg-1 .curb-wedge") == ["158.0", "137.0"]
  expect radii(tab, ".leg-2 .load-wedge") == ["110.0", "80.0"]
  expect tab.count(css(".leg-2 .curb-wedge")) == 0
  expect tab.attribute(css(".ring .seats"), "r") == "140"
  expect tab.texts(css(".ring .title, .ring .carried")) == ["Lap 2", "16 carried in"]
  expect tab.count(css(".ring .here")) == 0
}

test "the lap under way marks its head count and where the bus is" {
  tab = open_on(worked_day())
  expect tab.texts(css(".ring .figure")) == ["11", "11"]
  expect tab.texts(css(".ring .here")) == ["2"]

  // That's a sixth of a turn round, at a radius of 113.
  expect ["cx", "cy"].map(name => tab.attribute(css(".ring .counted"), name) else "")
    == ["97.9", "-56.5"]
}
