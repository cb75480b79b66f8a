import json
import test_tabs { BrowserTab, css, open_tab }
import ./helpers {
  bake_through, her_way_with, in_two_mixes, open_with, put_on_table, weights_on, with_mix_after,
}
import ./recipe { Card, her_way }
import ./sheet { Sheet }
import ./weights { Portion }

with test_tabs

fn ask_for(tab: BrowserTab, weight: Str) {
  tab.type("Dough weight", weight)
  tab.press("enter")
}

test "half the dough halves every weight, bakes nothing, and is one step to undo" {
  tab = open_with(her_way)
  ask_for(tab, "437")
  expect weights_on(tab, 1) == "250 180 5 2" and tab.value("Dough weight") == "437"
  expect tab.texts(css(".share"))[0] == "72% of flour"
  expect tab.count(css(".journal, .slice, .toast")) == 0
  tab.click("Undo")
  expect weights_on(tab, 1) == "500 360 10 4" and tab.value("Dough weight") == "874"
  expect tab.is_disabled("Undo")
  tab.click("Redo")
  expect weights_on(tab, 1) == "250 180 5 2" and tab.value("Dough weight") == "437"

  bake_through(tab)
  expect tab.count(css(".journal")) == 1
  expect tab.texts(css(".score")).map(it => it.first_bytes(6)) == ["4 of 5", "4 of 5"]
  expect tab.texts(css("#card-1 .blame li")) == ["January: too small", "August: too small"]
}

test "the field follows the cards, and takes effect on leaving it or the page" {
  tab = open_with(her_way)
  tab.type("Yeast in step 1", "5")
  tab.press("enter")
  expect tab.value("Dough weight") == "875"
  tab.type("Dough weight", "700")
  expect weights_on(tab, 1) == "500 360 10 5"
  tab.press("tab")
  expect weights_on(tab, 1) == "400 288 8 4"

  bake_through(tab)
  expect tab.count(css(".found")) == 1
  expect tab.texts(css(".score")) == ["Her loaf, in 7 h 33 min", "Her loaf, in 4 h 42 min"]
  tab.type("Dough weight", "1050")
  tab.reload()
  expect weights_on(tab, 1) == "600 432 12 6"
}

test "every Mix card is weighed out again, and keeps its place, its ending and its water" {
  tab = open_with(in_two_mixes())
  ask_for(tab, "2185")
  expect weights_on(tab, 1) == "1000 750 0 10" and weights_on(tab, 3) == "250 150 25 0"
  expect tab.texts(css(".grams")) == ["1250 g", "900 g", "25 g", "10 g"]
  expect tab.texts(css(".step h3")).join(" ") == "Mix Rest Mix Fold Rest Shape Rest Bake Bake Rest"
  expect tab.value("Sign for step 1") == "smooth" and tab.value("Time for step 3") == "5"
  expect tab.value("Water’s warmth in step 1") == "warm"
  expect tab.value("Water’s warmth in step 3") == "tap"
}

test "a weight is taken up to a full scale and down to 100 g, and met to the gram" {
  (cards, typed, weighed) = each<(List<Card>, Text, Text)>(
    (her_way, "1748", "1000 720 20 8"),
    (her_way_with(600, 380, 10, 10), "100", "60 38 1 1"),
    (her_way, " 700 ", "401 288 8 3"),
  )
  tab = open_with(cards)
  ask_for(tab, typed)
  expect weights_on(tab, 1) == weighed and tab.value("Dough weight") == typed.trim()
}

test "a weight that rounds step 1's water away can't be baked until it's undone" {
  tab = open_with(with_mix_after(her_way_with(500, 1, 10, 4), 1, Portion { water: 359 }))
  ask_for(tab, "100")
  expect weights_on(tab, 1) == "57 0 1 1" and weights_on(tab, 2) == "0 41 0 0"
  expect tab.texts(css(".go .alert")) == ["Step 1 needs both flour and water to make a dough."]
  expect tab.is_disabled("Bake in both kitchens")
  tab.click("Undo")
  expect tab.texts(css(".grams")) == ["500 g", "360 g", "10 g", "4 g"]
  expect tab.count(css(".go .alert")) == 0 and not tab.is_disabled("Bake in both kitchens")
}

test "a refusal says why, puts the dough's weight back, and leaves nothing to undo" {
  unread = "That isn’t a weight in whole grams that the scale can read"
  too_light = "It takes 100 g or more to make a dough"
  (typed, reason) = each<(Text, Text)>(
    ("2185", "Step 1 would need 1250 g of flour. The scale only weighs up to 1000 g"),
    ("99", too_light),
    ("0", too_light),
    ("-437", too_light),
    ("a lot", unread),
    ("", unread),
    ("700.5", unread),
    ("99999999999999999999", unread),
  )
  tab = open_with(her_way)
  ask_for(tab, typed)
  tab.press("tab")
  expect tab.count(css(".toast")) == 1
  expect tab.has_text(css(".toast"), "{reason}, so the dough is still 874 g.")
  expect tab.value("Dough weight") == "874" and weights_on(tab, 1) == "500 360 10 4"
  expect tab.is_disabled("Undo")
}

test "leaving the weight as it was brings no complaint and nothing to undo, even under 100 g" {
  (cards, weight) = each<(List<Card>, Text)>((her_way, "874"), (her_way_with(30, 20, 0, 0), "50"))
  tab = open_with(cards)
  if each(true, false) { ask_for(tab, weight) } else { tab.focus("Dough weight") }
  tab.press("tab")
  expect tab.value("Dough weight") == weight
  expect tab.count(css(".toast")) == 0 and tab.is_disabled("Undo")
}

test "the field can't be used while no card weighs anything out" {
  tab = open_with(her_way)
  tab.click("Remove step 1")
  expect tab.value("Dough weight") == "0" and tab.is_disabled("Dough weight")
  tab.click("Undo")
  expect tab.value("Dough weight") == "874" and not tab.is_disabled("Dough weight")
  put_on_table(tab, her_way_with(0, 0, 0, 0))
  expect tab.is_disabled("Dough weight")
}

test "a dough weight that's still being typed goes into the bake" {
  tab = open_with(her_way)
  tab.type("Dough weight", "701")
  bake_through(tab)
  expect tab.has_text(css(".in-august .weight"), "701 g of dough")
}

test "a weight is met from the cards that another tab has changed meanwhile" {
  (first, second) = (open_with(her_way), open_tab("/"))
  first.type("Dough weight", "700")
  second.type("Yeast in step 1", "5")
  second.press("enter")
  first.press("enter")
  expect weights_on(second, 1) == "400 288 8 4" and second.value("Dough weight") == "700"
}

test "a tab that slept through another's changes scales the newest cards, or refuses by them" {
  tab = open_with(her_way)
  newest = Sheet { cards: her_way_with(500, 360, 10, 5), next_id: 10 }
  tab.store(:local, "recipe", json.encode(newest), is_heard: false)
  ask_for(tab, "99")
  expect tab.has_text(css(".toast"), "the dough is still 875 g")
  tab.store(
    :local,
    "recipe",
    json.encode(Sheet { ..newest, cards: her_way_with(600, 380, 10, 10) }),
    is_heard: false,
  )
  ask_for(tab, "700")
  expect weights_on(tab, 1) == "420 266 7 7"
}

test "the field is as tall as a card's, and fits a phone with the heaviest dough" {
  set_time_limit(120s)
  full = her_way_with(1000, 1000, 1000, 1000)[0]
  tab = open_with(List.filled_by(16, at => Card { ..full, id: at + 1 }))
  tab.resize(320, 740)
  expect tab.value("Dough weight") == "64000"
  expect not tab.overflows_horizontally(css("html"))
  expect not tab.overflows_horizontally(css(".totals"))
  expect not tab.overflows_horizontally("Dough weight")
  expect tab.bounding_box("Dough weight").height == tab.bounding_box("Flour in step 1").height
}
