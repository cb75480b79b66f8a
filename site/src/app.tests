import test_tabs { BrowserTab, css, open_tab, role, wait }
import ./helpers { bake_through, open_with }
import ./recipe { her_way }

with test_tabs

fn add_after(tab: BrowserTab, number: Int, kind: Str) {
  tab.click("Add a card after step {number}")
  tab.click(role(:menuitem, kind))
}

fn end_at_sign(tab: BrowserTab, number: Int, sign: Str) {
  tab.click("End step {number} by a sign")
  tab.type("Sign for step {number}", "until {sign}")
}

test "README.md's first loaf comes out as it says" {
  tab = open_tab("/")
  bake_through(tab)
  expect tab.texts(css(".score")).map(it => it.cut(',').0)
    == ["1 of 5 as he remembers", "0 of 5 as he remembers"]
  expect tab.texts(css(".aspect-shape .in-august :is(strong, p)"))[..2]
    == ["Sunken", "It rose further than its strength could bear, and fell in."]

  tab.type("Time for step 2", "for 1 h")
  tab.type("Time for step 4", "for 45 min")
  bake_through(tab)
  expect tab.texts(css(".aspect-shape .in-august strong")) == ["Tall and round"]
  expect tab.texts(css(".score")).map(it => it[..6]) == ["1 of 5", "1 of 5"]
}

test "a player who follows the clues finds her loaf, and gets their own recipe written out" {
  set_time_limit(120s)
  tab = open_tab("/")
  tab.type("Water in step 1", "355")
  tab.type("Salt in step 1", "10")
  tab.type("Yeast in step 1", "3")
  tab.type("Water’s warmth in step 1", "water blood warm")
  add_after(tab, 1, "Rest")
  tab.type("Time for step 2", "for 10 min")
  add_after(tab, 2, "Fold")
  tab.type("Oven for step 7", "at 230 °C")
  tab.click("Lid on in step 7")
  tab.type("Time for step 7", "for 25 min")
  tab.click("Add a Bake card")
  tab.type("Oven for step 8", "at 230 °C")
  tab.click("Add a Rest card")
  end_at_sign(tab, 1, "it turns smooth")
  end_at_sign(tab, 3, "it pulls back")
  end_at_sign(tab, 4, "it has doubled")
  end_at_sign(tab, 5, "the skin is taut")
  end_at_sign(tab, 6, "a dent fills slowly")
  end_at_sign(tab, 8, "it is conker brown")
  end_at_sign(tab, 9, "the loaf is cool")

  tab.click("Bake in both kitchens")
  expect not tab.is_visible("“There you are,” he says.")
  wait(11s)
  expect tab.is_visible("“There you are,” he says.")

  // What's written out is what was baked, whatever has been done to the cards since.
  tab.click("Remove step 3")
  tab.click("Write it out on a clean card")
  expect tab.texts(css(".needs")) == ["500 g flour · 355 g water · 10 g salt · 3 g yeast"]
  expect tab.texts(css(".fair-copy li")) == [
    "Mix in 500 g flour, 355 g water (blood warm), 10 g salt, 3 g yeast until it turns smooth.",
    "Rest it on the table for 10 min.",
    "Fold it over on itself until it pulls back.",
    "Rest it on the table until it has doubled.",
    "Shape it into a round until the skin is taut.",
    "Rest it on the table until a dent fills slowly.",
    "Bake at 230 °C with the lid on for 25 min.",
    "Bake at 230 °C with the lid off until it is conker brown.",
    "Rest it on the table until the loaf is cool.",
  ]
  tab.click("Close")
  expect tab.count(css(".fair-copy")) == 0
}

test "her loaf in just one season isn't the ending" {
  tab = open_with(her_way)
  tab.click("End step 6 by the clock")
  bake_through(tab)
  expect tab.is_visible("August has her loaf, but the other kitchen doesn’t.")
  expect tab.count(css(".found")) == 0
}

test "starting again asks first, and then forgets the recipe and the bakes" {
  tab = open_with(her_way)
  bake_through(tab)
  tab.click("Start again")
  tab.press("escape")
  expect tab.count(css(".found")) == 1
  tab.click("Start again")
  tab.click("Clear the table")
  expect tab.count(css(".step")) == 5 and tab.count(css(".slice, .found, .journal")) == 0
  tab.reload()
  expect tab.count(css(".step")) == 5 and tab.count(css(".slice, .found, .journal")) == 0
}

test "the clean card is printed by itself, on one sheet" {
  set_time_limit(120s)
  tab = open_with(her_way)
  tab.resize(720, 960)
  bake_through(tab)
  tab.click("Write it out on a clean card")
  tab.set_printing(true)

  // The card is a dialog, so the page's own height leaves it out.
  card = tab.bounding_box(css(".fair-copy"))
  expect card.y >= 0.0 and card.y + card.height <= 960.0
  expect card.x >= 0.0 and card.x + card.width <= 720.0
  signed = tab.bounding_box(css(".signed"))
  expect signed.y + signed.height <= card.y + card.height
  expect tab.bounding_box(css("html")).height <= 960.0
  expect tab.is_visible("Rest it on the table until the loaf is cool.")
  expect not tab.is_visible("Her Bread Recipe") and not tab.is_visible("What Len remembers")

  // With the card put away, the browser's own Print still has the whole page.
  tab.press("escape")
  expect tab.is_visible("Her Bread Recipe") and tab.is_visible("What Len remembers")
}

test "the page fits a phone" {
  set_time_limit(120s)
  tab = open_with(her_way)
  tab.resize(360, 740)
  bake_through(tab)
  expect not tab.overflows_horizontally(css("html"))
  expect not tab.overflows_horizontally(css("#card-7"))
}

test "random use never breaks the page" {
  set_time_limit(120s)
  tab = open_tab("/")
  tab.click("Bake in both kitchens")
  tab.run_random_steps(120)
}
