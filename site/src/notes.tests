import test_tabs { css, open_tab }

test "a stain keeps its memory until it's pressed, and one shows at a time" with test_tabs {
  tab = open_tab("/")
  expect tab.count(css(".stain")) == 8 and tab.count(css(".jogged")) == 0
  tab.click("Ask Len about the salt")
  expect tab.has_text(css(".jogged"), "Two teaspoons.")
  tab.click("Ask Len about the water")
  expect tab.count(css(".jogged")) == 1 and tab.has_text(css(".jogged"), "the blue jug")
  tab.press("escape")
  expect tab.count(css(".jogged")) == 0
}

test "“Leave it till” is under “Mix till smooth”, and not beside the water" with test_tabs {
  tab = open_tab("/")
  tab.resize(each(1280, 390), 800)
  water = tab.bounding_box(css(".paper li", showing: "blood warm"))
  mixing = tab.bounding_box(css(".paper li", showing: "Mix till smooth"))
  leaving = tab.bounding_box(css(".paper li", showing: "Leave it till"))
  expect leaving.y > water.y + water.height and leaving.y > mixing.y
}

test "at any width, her lines run down one column, each beside its own number" with test_tabs {
  tab = open_tab("/")
  for width in [320, 390, 600, 800, 1056, 1060, 1280, 1920] {
    tab.resize(width, 800)
    rows = tab.bounding_boxes(css(".paper li"))
    expect rows.size == 8 and not tab.overflows_horizontally(css(".paper ol"))

    // The card lies a little askew, so neighbors' boxes overlap, and their middles are compared.
    for at in 1..8 {
      expect rows[at].y + rows[at].height / 2.0 > rows[at - 1].y + rows[at - 1].height
    }

    // A line that wraps stays out of the margin, so only a number marks a beginning.
    expect tab.texts(css(".paper .margin")) == ["1", "2", "3", "4", "5", "6", "7", "8"]
    words = tab.bounding_boxes(css(".paper .words"))
    for at, number in tab.bounding_boxes(css(".paper .margin")) {
      expect number.x + number.width < words[at].x and (number.y - words[at].y).abs() < 12.0
    }
  }
}
