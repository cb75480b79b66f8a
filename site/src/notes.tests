import test_tabs { css, open_tab }

test "a stain keeps its memory until it's pressed, and one shows at a time" with test_tabs {
  tab = open_tab("/")
  expect tab.count(css(".stain")) == 8 and tab.count(css(".jogged")) == 0
  tab.click("Ask Len about the salt")
  expect tab.has_text(css(".jogged"), "Two teaspoons.")
  tab.click("Ask Len about the water")
  expect tab.count(css(".jogged")) == 1 and tab.has_text(css(".jogged"), "the blue jug")
  tab.press("escape")
  expect tab.count(css(".jogged")) == 0
}

test "“Leave it till” is under “Mix till smooth”, and not beside the water" with test_tabs {
  tab = open_tab("/")
  tab.resize(each(1280, 390), 800)
  water = tab.bounding_box(css(".paper li", showing: "blood warm"))
  mixing = tab.bounding_box(css(".paper li", showing: "Mix till smooth"))
  leaving = tab.bounding_box(css(".paper li", showing: "Leave it till"))
  expect leaving.y > water.y + water.height and leaving.y > mixing.y
}
