import test_tabs { BrowserTab, css, open_tab }
import ./helpers {
  bake_through, five_wins, for_picnic, her_way_but, moved, open_with, put_on_table, store_journal,
  timed, unrisen,
}
import ./recipe { her_way }

with test_tabs

test "each different bake is listed with its marks, and outlasts a reload" {
  tab = open_with(her_way)
  bake_through(tab)
  bake_through(tab)
  tab.type("Place for step 9", "by the boiler")
  bake_through(tab)
  tab.reload()
  expect tab.texts(css(".journal tbody td")).filter(text => text != "Lay out again") == [
    "2", "Her loaf", "5 of 5, stalled", "Her loaf", "Her loaf", "None",
    "1", "Her loaf", "Her loaf", "Her loaf", "Her loaf", "None",
  ]
  expect tab.count(css(".stall")) == 1
}

test "an earlier bake's cards can be laid out again, and that can be undone" {
  tab = open_tab("/")
  bake_through(tab)
  tab.click("Remove step 2")
  tab.click("Lay out bake 1 again")
  expect tab.count(css(".step")) == 5 and tab.is_visible("Neither loaf is hers yet.")
  tab.click("Undo")
  expect tab.count(css(".step")) == 4
}

test "two tabs that bake at once share a journal, and each shows its own loaves" {
  (first, second) = (open_tab("/"), open_tab("/"))
  first.click("Bake in both kitchens")
  second.click("Remove step 2")
  bake_through(second)
  first.click("Skip to the loaves")
  expect first.count(css(".journal tbody tr")) == 2
  expect first.count(css(".in-august .band")) == 5 and second.count(css(".in-august .band")) == 4
}

test "ten minutes with the lid off only suits Jo's hot oven" {
  tab = open_with(her_way_but(8, :clock(10)))
  bake_through(tab)

  // The others are pale. The two cold kitchens' loaves also only get from 70 °C to about 88 °C.
  expect tab.texts(css(".journal tbody td"))[1..5] == ["3 of 5", "4 of 5", "Her loaf", "3 of 5"]
}

test "twenty minutes with the lid off wins, but is burnt at Jo's and pale at the cottage" {
  tab = open_with(her_way_but(8, :clock(20)))
  bake_through(tab)
  expect tab.texts(css(".journal tbody td"))[1..5] == ["Her loaf", "Her loaf", "4 of 5", "4 of 5"]
  tab.click("Away from home")
  expect tab.texts(css(".faulty.in-flat strong")) == ["Burnt"]
  expect tab.texts(css(".faulty.in-cottage strong")) == ["Too pale"]
}

// Her loaf was the first of these bakes, and no other won. The cards on the table won't either.
fn open_after_bakes(count: Int) -> BrowserTab {
  tab = open_with(unrisen(60))
  store_journal(tab, [her_way] + List.filled_by(count - 1, at => unrisen(at + 2)))
  tab
}

// Reads both pages of the table, and stays on the second.
fn numbers_listed(tab: BrowserTab) -> List<Text> {
  cells = css(".journal tbody td:first-child")
  first_page = tab.texts(cells)
  tab.click("Next page")
  first_page + tab.texts(cells)
}

fn thirty_down_from(newest: Int) -> List<Text> { List.filled_by(30, at => "{newest - at}") }

test "the winning bake outlasts 35 others and a reload, until it's baked again" {
  set_time_limit(120s)
  tab = open_after_bakes(35)
  bake_through(tab)
  expect numbers_listed(tab) == thirty_down_from(36) + ["1"]
  tab.reload()
  expect numbers_listed(tab) == thirty_down_from(36) + ["1"]
  expect tab.texts(css(".journal tbody tr:last-child td"))
    == ["1", "Her loaf", "Her loaf", "Her loaf", "Her loaf", "None", "Lay out again"]

  tab.click("Lay out bake 1 again")
  bake_through(tab)
  expect tab.count(css(".step")) == 9 and tab.count(css(".found")) == 1
  tab.click("Previous page")
  expect numbers_listed(tab) == thirty_down_from(37)
}

test "two tabs that bake at once keep the win, and starting again forgets it" {
  set_time_limit(120s)
  first = open_after_bakes(30)
  second = open_tab("/")
  first.click("Bake in both kitchens")
  second.click("Add a Rest card")
  bake_through(second)
  first.click("Skip to the loaves")
  expect numbers_listed(first) == thirty_down_from(32) + ["1"]

  first.click("Start again")
  first.click("Clear the table")
  bake_through(first)
  expect first.texts(css(".journal tbody td"))[..3] == ["1", "1 of 5", "0 of 5"]
  expect first.count(css(".journal tbody tr")) == 1
}

const days_met = ".journal tbody td:nth-child(6)"

test "a row says which days it met once the diary is open, though it was baked before that" {
  tab = open_with(timed(moved(for_picnic(), 9, :cupboard), [(9, 75)]))
  bake_through(tab)
  expect not tab.is_visible("Days met") and not tab.screen().contains("picnic")
  put_on_table(tab, her_way)
  bake_through(tab)
  expect tab.is_visible("Days met") and tab.texts(css(days_met)) == ["None", "The picnic"]
  expect tab.texts(css(".day-picnic .tick")) == ["Met by bake 1"]
}

test "the bakes that met the days outlast 35 others and a reload, but not starting again" {
  set_time_limit(120s)
  tab = open_with(unrisen(60))
  store_journal(tab, five_wins() + List.filled_by(34, at => unrisen(at + 1)))
  bake_through(tab)
  for _ in 0..2 {
    expect numbers_listed(tab) == thirty_down_from(40) + ["5", "4", "3", "2"]
    expect tab.texts(css(days_met))[5..]
      == ["None", "The picnic", "Market day", "Jo comes to lunch"]
    expect tab.texts(css(".tick")) == ["Met by bake 2", "Met by bake 3", "Met by bake 4"]
    tab.reload()
  }

  tab.click("Lay out again for Jo comes to lunch")
  bake_through(tab)
  expect numbers_listed(tab) == thirty_down_from(41) + ["4", "3"]
  expect tab.texts(css(".tick")) == ["Met by bake 41", "Met by bake 3", "Met by bake 4"]

  tab.click("Start again")
  tab.click("Clear the table")
  expect tab.count(css(".diary")) == 0
  put_on_table(tab, her_way)
  bake_through(tab)
  expect tab.count(css(".day")) == 3 and tab.count(css(".tick")) == 0
}

test "a card that's removed and made again is a new card" {
  tab = open_with(her_way)
  bake_through(tab)
  tab.click("Remove step 9")
  tab.click("Add a Rest card")
  tab.click("End step 9 by a sign")
  expect tab.is_visible("The cards have changed since these loaves. Bake again to try them.")
  bake_through(tab)
  expect tab.texts(css(".journal tbody td:nth-child(2)")) == ["Her loaf", "Her loaf"]
}
