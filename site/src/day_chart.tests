import test_tabs { BrowserTab, css }
import ./helpers { open_on }
import ./recipe { her_way }

with test_tabs

// Where a shape begins, and how wide it is.
fn extent(tab: BrowserTab, selector: Str) -> List<Text> {
  ["x", "width"].map(name => tab.attribute(css(selector), name) else "")
}

test "the steps, his time away and the deadline are drawn to scale" {
  tab = open_on("Market day", her_way)

  // There are 660 minutes across. He's away from 60 to 300, and step 4 runs from 31 to 291.
  expect tab.texts(css(".in-january .edge")) == ["08:00", "19:00"]
  expect extent(tab, ".in-january .away") == ["9.1%", "36.4%"]
  expect extent(tab, ".in-january .bar:nth-of-type(4) .waiting") == ["4.7%", "39.4%"]
  expect extent(tab, ".in-january .bar:nth-of-type(4) .needed") == ["43.3%", "0.8%"]
  expect extent(tab, ".in-january .bar:nth-of-type(7) .needed") == ["69.2%", "3.8%"]
  expect tab.attribute(css(".in-january .deadline"), "x1") == "100.0%"
  expect tab.texts(css(".in-january .clashing text")) == ["4", "!", "5", "!"]
  expect tab.texts(css(".in-january .day-chart span"))
    == ["He’s at the market, 09:00 to 13:00", "Wanted by 19:00"]
}

test "a late loaf stretches both kitchens' drawings" {
  tab = open_on("Jo comes to lunch", her_way)

  // The deadline is at 360 of January's 567 minutes.
  expect tab.texts(css(".in-august .edge")) == ["07:00", "16:27"]
  expect tab.attribute(css(".in-august .deadline"), "x1") == "63.5%"
  expect tab.count(css(".away")) == 0
}

test "a day fits a phone, and its drawing's words stay large enough to read" {
  set_time_limit(120s)
  tab = open_on("The picnic", her_way)
  tab.resize(340, 740)
  expect not tab.overflows_horizontally(css("html"))
  table = tab.bounding_box(css(".in-cottage .timetable table"))
  expect table.width <= tab.bounding_box(css(".in-cottage .timetable")).width
  expect tab.bounding_box(css(".in-cottage .bar:nth-of-type(3) text")).height >= 12.0
  expect tab.bounding_box(css(".in-cottage .bar:nth-of-type(3) rect")).width >= 2.0
}
