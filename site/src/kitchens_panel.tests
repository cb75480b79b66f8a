import test_tabs { css, open_tab, wait }
import ./helpers { bake_through, open_with }
import ./recipe { her_way }

with test_tabs

test "a bake plays through the cards in turn, and only then are the loaves cut" {
  tab = open_tab("/")
  tab.click("Bake in both kitchens")
  wait(1.5s)
  expect tab.texts(css(".step.current h3")) == ["Rest"] and tab.count(css(".slice, .finding")) == 0
  wait(5s)
  expect tab.count(css(".step.current")) == 0 and tab.count(css(".slice")) == 2
}

test "baking a shorter recipe in the middle of a playback starts afresh" {
  tab = open_with(her_way)
  tab.click("Bake in both kitchens")
  wait(9s)
  tab.click("Remove step 9")
  tab.click("Bake in both kitchens")
  expect tab.texts(css(".step.current h3")) == ["Mix"]
  wait(10s)
  expect tab.texts(css(".in-august .doing")) == ["Bake until it is conker brown"]
}

test "winding back shows each kitchen's dough at that moment" {
  tab = open_with(her_way)
  bake_through(tab)

  // Mixing ends after 8 minutes at 5 a minute. It has 360 g at 35 °C, and 514 g at 16 or 28 °C.
  tab.type("Wind back", "29")
  expect tab.texts(css(".in-january .reading")) == ["1.0×", "40", "23 °C"]
  expect tab.texts(css(".in-august .reading")) == ["1.0×", "40", "30 °C"]
  expect tab.texts(css(".so-far")) == ["8 min", "8 min"]
  tab.type("Wind back", "119")
  expect tab.texts(css(".lane-size .reading")) == ["2.0×", "2.0×"]
  expect tab.texts(css(".so-far")) == tab.texts(css("#card-4 .last-bake b"))
  tab.type("Wind back", "118")
  expect tab.texts(css(".lane-size .reading")) == ["1.9×", "1.9×"]
}

test "the chart's lines are drawn to scale" {
  tab = open_tab("/")
  bake_through(tab)
  tab.type("Wind back", "29")

  // That's 10 of 208 minutes across 328 from 62, and a strength of 50 up a lane of 28 from 80.
  points = tab.attribute(css(".in-january .lane-strength polyline"), "points") else ""
  expect points.starts_with("62.0,80.0 ") and points.ends_with(" 77.8,66.0")
}

test "both charts span the slower kitchen's time" {
  tab = open_with(her_way)
  bake_through(tab)
  spans = tab.texts(css(".span"))
  expect spans[0] == spans[1]
    and tab.texts(css(".in-january .score")) == ["Her loaf, in {spans[0]}"]
  expect tab.attribute(css(".in-january .lane-heat circle"), "cx") == "390"
  expect tab.attribute(css(".in-august .lane-heat circle"), "cx") != "390"
}

test "the picture puts the dough where the card says, and its clock keeps time" {
  tab = open_tab("/")
  bake_through(tab)
  expect tab.count(css(".in-oven")) == 2 and tab.count(css(".scene .lid")) == 0

  // 3 h 28 min after seven, it's 10:28.
  expect tab.attribute(css(".in-august .hour-hand"), "transform") == "rotate(314)"
  expect tab.attribute(css(".in-august .minute-hand"), "transform") == "rotate(168)"
  tab.click("Lid on in step 5")
  bake_through(tab)
  expect tab.count(css(".scene .lid")) == 2
  tab.type("Wind back", "45")
  expect tab.count(css(".in-oven")) == 0 and tab.count(css(".glass")) == 2
}

test "the same cards are followed away from home, where the ovens differ" {
  tab = open_tab("/")
  bake_through(tab)
  tab.click("Away from home")
  expect tab.texts(css(".kitchen h3 small"))
    == ["22 °C, oven 30° hot", "18 °C, oven 20° cool, old yeast"]
  expect tab.texts(css(".aspect-crust strong")) == ["Burnt", "Too pale"]
}
