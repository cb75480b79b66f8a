import test_tabs { css, open_tab }
import ./helpers { bake_through, open_with, rounded }
import ./recipe { her_way }

with test_tabs

test "a doubled dough is two thirds up its lane, and at the bowl's upper mark" {
  tab = open_with(her_way)
  bake_through(tab)
  tab.type("Wind back", "119")
  expect rounded(tab, ".in-january .lane-size circle", "cy") == "29.3"
  expect (tab.attribute(css(".in-january .dough"), "d") else "").starts_with("M-44 -52")

  // It's at the room's 16 °C, in a lane that goes up 28 from 112.
  expect rounded(tab, ".in-january .lane-heat circle", "cy") == "107.5"
}

test "a step's band covers its own minutes" {
  tab = open_tab("/")
  bake_through(tab)

  // The bake is the last 30 of 208 minutes, across 328 from 62, less a gap of 0.7.
  expect rounded(tab, ".in-august .kind-bake .wash", "x") == "342.7"
  expect rounded(tab, ".in-august .kind-bake .wash", "width") == "46.6"
}
