import test_tabs { css, open_tab }
import ./helpers { bake_through, open_with, rounded }

with test_tabs

test "each slice is drawn and labeled from its own kitchen's loaf" {
  tab = open_tab("/")
  bake_through(tab)
  expect tab.texts(css(".in-january .callout text"))
    == ["Crust: too pale", "Holes: crumbly, like cake"]
  expect tab.texts(css(".in-august .callout text")) == ["Crust: too pale", "Holes: ragged"]
  (january, august) = (css(".in-january .crust"), css(".in-august .crust"))
  expect tab.attribute(january, "d") != tab.attribute(august, "d")
  expect tab.count(css(".raw")) == 2
    and tab.count(css(".smears")) == 2
    and tab.count(css(".hers")) == 2
}

test "her loaf has holes and no blemishes, and with scalded yeast it has no holes" {
  tab = open_with(her_way)
  bake_through(tab)
  expect tab.count(css(".in-august .hole")) > 100
  expect tab.count(css(".raw, .smears, .streaks, .hers")) == 0
  tab.type("Water’s warmth in step 1", "water hot from the kettle")
  bake_through(tab)
  expect tab.count(css(".hole")) == 0
}

test "the crust's color and thickness come from the bake" {
  tab = open_tab("/")
  bake_through(tab)

  // Browning of just under 50% is halfway between the shades for 40% and 60%. That's
  // hsl(31 65% 49%), which the browser reads back as RGB.
  expect tab.attribute(css(".in-august .face"), "style") == "color: rgb(206, 128, 44);"
  expect tab.attribute(css(".in-august .face .crust"), "stroke") == "currentColor"

  // That's twice the sum of 2.5, 12 × 15.75% for drying, and 4.5 for having no lid.
  expect rounded(tab, ".in-august .crust", "stroke-width") == "17.8"
}
