import test_tabs { css, open_tab }
import ./helpers { bake_through, her_way_but, open_with }
import ./recipe { her_way }

with test_tabs

test "each different bake is listed with its marks, and outlasts a reload" {
  tab = open_with(her_way)
  bake_through(tab)
  bake_through(tab)
  tab.type("Place for step 9", "by the boiler")
  bake_through(tab)
  tab.reload()
  expect tab.texts(css(".journal tbody td")).filter(text => text != "Lay out again") == [
    "2", "Her loaf", "5 of 5, stalled", "Her loaf", "Her loaf",
    "1", "Her loaf", "Her loaf", "Her loaf", "Her loaf",
  ]
  expect tab.count(css(".stall")) == 1
}

test "an earlier bake's cards can be laid out again, and that can be undone" {
  tab = open_tab("/")
  bake_through(tab)
  tab.click("Remove step 2")
  tab.click("Lay out bake 1 again")
  expect tab.count(css(".step")) == 5 and tab.is_visible("Neither loaf is hers yet.")
  tab.click("Undo")
  expect tab.count(css(".step")) == 4
}

test "two tabs that bake at once share a journal, and each shows its own loaves" {
  (first, second) = (open_tab("/"), open_tab("/"))
  first.click("Bake in both kitchens")
  second.click("Remove step 2")
  bake_through(second)
  first.click("Skip to the loaves")
  expect first.count(css(".journal tbody tr")) == 2
  expect first.count(css(".in-august .band")) == 5 and second.count(css(".in-august .band")) == 4
}

test "ten minutes with the lid off only suits Jo's hot oven" {
  tab = open_with(her_way_but(7, :clock(10)))
  bake_through(tab)

  // The others are pale. The two cold kitchens' loaves also only get from 70 °C to about 88 °C.
  expect tab.texts(css(".journal tbody td"))[1..5] == ["3 of 5", "4 of 5", "Her loaf", "3 of 5"]
}
