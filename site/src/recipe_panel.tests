import json
import test_tabs { BrowserTab, css, open_tab, role }
import ./helpers { her_way_with, open_with, weights_on }
import ./recipe { Card, her_way }
import ./sheet { Sheet }

with test_tabs

fn kinds(tab: BrowserTab) -> Text { tab.texts(css(".step h3")).join(" ") }

test "the totals follow every Mix card" {
  tab = open_tab("/")
  expect tab.texts(css(".grams")) == ["500 g", "340 g", "5 g", "7 g"]
  expect tab.value("Dough weight") == "852"
  tab.click("Add a card after step 2")
  tab.click(role(:menuitem, "Mix"))
  expect kinds(tab) == "Mix Rest Mix Shape Rest Bake"
  tab.type("Flour in step 3", "33")
  tab.type("Salt in step 3", "6")
  tab.press("tab")
  expect tab.texts(css(".grams")) == ["533 g", "340 g", "11 g", "7 g"]
  expect tab.value("Dough weight") == "891"
  expect tab.texts(css(".share")) == ["63.7% of flour", "2% of flour", "1.3% of flour"]
}

test "a weight that isn't a whole number of grams on the scale changes nothing" {
  tab = open_tab("/")
  tab.type("Yeast in step 1", each("3.5", "-1", "1001", "some", ""))
  tab.press(each("tab", "enter"))
  expect tab.value("Yeast in step 1") == "7"
  expect tab.has_text(
    css(".toast"),
    "The scale weighs 0 to 1000 whole grams, so the yeast is still 7 g.",
  )
  expect tab.texts(css(".grams")) == ["500 g", "340 g", "5 g", "7 g"]
  expect tab.value("Dough weight") == "852"
}

test "a card switches between the clock and a sign, and a second press changes nothing" {
  tab = open_tab("/")
  tab.click("End step 2 by the clock")
  expect tab.value("Time for step 2") == "90"
  tab.click("End step 2 by a sign")
  tab.type("Sign for step 2", "until it has doubled")
  tab.click("End step 2 by a sign")
  tab.reload()
  expect tab.value("Sign for step 2") == "doubled"
}

test "a rest after the oven waits for the loaf to cool" {
  tab = open_tab("/")
  tab.click("Add a Rest card")
  expect tab.is_focused(css("#card-6"))
  tab.click("End step 6 by a sign")
  expect tab.value("Sign for step 6") == "cool"
}

test "a card that's out of place is named, until it's moved" {
  tab = open_tab("/")
  tab.click("Add a Fold card")
  expect tab.has_text(css(".go"), "Step 6 works a loaf that’s already baked.")
  tab.press_in(css(".cards > li:last-child > button"), "space")
  tab.press("up")
  tab.press("space")
  expect kinds(tab) == "Mix Rest Shape Rest Fold Bake" and tab.count(css(".go .alert")) == 0
}

test "a recipe with no water in step 1 can't be baked, and the page says why" {
  tab = open_tab("/")
  expect not tab.is_disabled("Bake in both kitchens")
  tab.type("Water in step 1", "0")
  tab.press("enter")
  expect tab.texts(css(".go .alert")) == ["Step 1 needs both flour and water to make a dough."]
  expect tab.is_disabled("Bake in both kitchens")
}

test "a recipe with no Bake card can't be baked, and the page says why" {
  tab = open_tab("/")
  tab.click("Remove step 5")
  expect tab.texts(css(".go .alert")) == ["It never goes in the oven. Add a Bake card."]
  expect tab.is_disabled("Bake in both kitchens")
}

test "every card can be removed, and brought back" {
  tab = open_tab("/")
  for _ in 0..5 { tab.click("Remove step 1") }
  expect tab.is_visible("The bowl is empty. Begin with a Mix card.")
  for _ in 0..5 { tab.click("Undo") }
  expect kinds(tab) == "Mix Rest Shape Rest Bake" and tab.is_disabled("Undo")
  tab.click("Redo")
  expect kinds(tab) == "Rest Shape Rest Bake"
}

test "a first Mix card starts with flour and water, and a second weighs nothing out" {
  tab = open_tab("/")
  for _ in 0..5 { tab.click("Remove step 1") }
  for _ in 0..2 { tab.click("Add a Mix card") }
  expect weights_on(tab, 1) == "500 300 0 0" and weights_on(tab, 2) == "0 0 0 0"
  expect tab.value("Time for step 1") == "5" and tab.value("Time for step 2") == "5"
}

test "the table holds sixteen cards" {
  tab = open_tab("/")
  no_room = "There’s only room on the table for 16 cards."
  for _ in 0..10 { tab.click("Add a Rest card") }
  expect not tab.is_visible(no_room)
  tab.click("Add a Rest card")
  expect tab.is_visible(no_room)
  expect tab.is_disabled("Add a Rest card") and tab.is_disabled("Add a card after step 1")
}

test "Undo can't erase what was done in another tab" {
  (first, second) = (open_tab("/"), open_tab("/"))
  first.click("Remove step 2")
  second.click("Add a Rest card")
  expect kinds(first) == "Mix Shape Rest Bake Rest" and first.is_disabled("Undo")
}

test "a tab that slept through another's changes doesn't write its old cards over them" {
  tab = open_tab("/")
  for _ in 0..2 { tab.click("Remove step 2") }
  tab.click("Undo")
  tab.store(:local, "recipe", json.encode(Sheet { cards: her_way, next_id: 10 }), is_heard: false)
  (button, left) = each(
    ("Add a Rest card", "Mix Rest Fold Rest Shape Rest Bake Bake Rest Rest"),
    ("Remove step 1", "Rest Fold Rest Shape Rest Bake Bake Rest"),
    ("End step 1 by a sign", "Mix Rest Fold Rest Shape Rest Bake Bake Rest"),
    ("Undo", "Mix Rest Fold Rest Shape Rest Bake Bake Rest"),
    ("Redo", "Mix Rest Fold Rest Shape Rest Bake Bake Rest"),
  )
  tab.click(button)
  tab.reload()
  expect kinds(tab) == left
}

test "while storage is full, changes still add up, and they're all saved once there's room" {
  tab = open_tab("/")
  tab.set_storage_full(true)
  for _ in 0..2 { tab.click("Remove step 2") }
  expect tab.has_text(role(:alert), "couldn't be saved")
  tab.set_storage_full(false)
  tab.click("Add a Rest card")
  tab.reload()
  expect kinds(tab) == "Mix Rest Bake Rest"
}

test "a weight that's still being typed is kept, however the page is left" {
  (typed, kept) = each(("365", "365"), ("36.5", "340"))
  tab = open_tab("/")
  tab.type("Water in step 1", typed)
  match each("reload", "close", "hide") {
    "reload" => tab.reload()
    "close" => tab.close()
    else => tab.hide()
  }

  expect open_tab("/").value("Water in step 1") == kept
}

test "the Bake button and its warning never cover the control that has the focus" {
  set_time_limit(120s)
  (width, cards) =
    each<(Int, List<Card>)>((1280, her_way), (360, her_way + [Card { ..her_way[2], id: 10 }]))
  tab = open_with(cards)
  tab.resize(width, 720)
  tab.focus("Ask Len about the last line")
  while not tab.is_focused("Dough weight") {
    tab.press("tab")
    expect not tab.bounding_box(css(":focus")).overlaps(tab.bounding_box(css(".go")))
  }
}

test "on a phone, a card's weights and settings have the room that they need, and none overlap" {
  set_time_limit(120s)
  tab = open_with(her_way_with(1000, 1000, 1000, 1000))
  tab.type("Water’s warmth in step 1", "water hot from the kettle")
  tab.type("Sign for step 1", "until it stretches paper thin")

  // The cards are at their widest here, so each menu is as wide as its words.
  tab.resize(1000, 740)
  needed = tab.bounding_boxes(css(".step header select")).map(box => box.width)
  for width in [320, 360, 390] {
    tab.resize(width, 740)
    for at, box in tab.bounding_boxes(css(".step header select")) { expect box.width >= needed[at] }
    expect not tab.overflows_horizontally(css("html, .step, .scales input"))
    expect not tab.bounding_box(css("#card-7 .lid"))
      .overlaps(tab.bounding_box(css("#card-7 .card-buttons")))
    expect not tab.overflows_horizontally(css(".lid"))
  }
}
