import test_tabs { css, open_tab }

test "a stain keeps its memory until it's pressed, and one shows at a time" with test_tabs {
  tab = open_tab("/")
  expect tab.count(css(".stain")) == 8 and tab.count(css(".jogged")) == 0
  tab.click("Ask Len about the salt")
  expect tab.has_text(css(".jogged"), "Two teaspoons.")
  tab.click("Ask Len about the water")
  expect tab.count(css(".jogged")) == 1 and tab.has_text(css(".jogged"), "the blue jug")
  tab.press("escape")
  expect tab.count(css(".jogged")) == 0
}
