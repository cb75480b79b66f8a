import json
import test_tabs { BrowserTab, css, open_tab }
import ./recipe { Card, Ending, her_way }
import ./sheet { Sheet }

pub fn open_with(cards: [Card]) -> BrowserTab {
  tab = open_tab("/")
  tab.store(:local, "recipe", json.encode(Sheet { cards, next_id: 100 }))
  tab
}

pub fn bake_through(tab: BrowserTab) {
  tab.click("Bake in both kitchens")
  tab.click("Skip to the loaves")
}

pub fn her_way_but(at: Int, ending: Ending) -> List<Card> {
  var cards = her_way
  cards[at].ending = ending
  cards
}

// A number in a drawing, to one decimal place.
pub fn rounded(tab: BrowserTab, selector: Str, attribute: Str) -> Text? {
  text = try tab.attribute(css(selector), attribute)
  (try text.to_float()).to_fixed(1)
}
