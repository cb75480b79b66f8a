import test_tabs { BrowserTab, css }
import ./helpers { for_market, for_picnic, moved, never_tripled, open_on, timed, with_card_after }
import ./recipe { her_way }

with test_tabs

fn column(tab: BrowserTab, kitchen: Str, number: Int) -> List<Text> {
  tab.texts(css(".kitchen.in-{kitchen} .timetable td:nth-child({number})"))
}

fn clashes(tab: BrowserTab, kitchen: Str) -> Text {
  tab.texts(css(".kitchen.in-{kitchen} .what:has(.clash) .step-number")).join(" ")
}

test "her way has a timetable for lunch, and is late in January" {
  tab = open_on("Jo comes to lunch", her_way)
  expect column(tab, "january", 1).join(", ")
    == "1 Mix, 2 Rest, 3 Fold, 4 Rest, 5 Shape, 6 Rest, 7 Bake, 8 Bake, 9 Rest"
  expect column(tab, "january", 2).join(" ")
    == "07:00 07:08 07:28 07:31 11:51 11:55 14:37 15:02 15:21"
  expect column(tab, "january", 3).join(" ")
    == "07:08 07:28 07:31 11:51 11:55 14:37 15:02 15:21 16:27"
  expect tab.count(css(".clash")) == 0
    and tab.texts(css(".timekeeping p")) == [
      "It’s ready at 16:27, which is 3 h 27 min late. Step 4, Rest, took longest, at 4 h 20 min.",
      "It’s ready at 12:17, in time.",
    ]
  tab.click(css(".late .link"))
  expect tab.is_focused(css("#card-4"))

  // It would give away the ending during a bake, and there's none without a day.
  tab.click("Bake in both kitchens")
  expect tab.count(css(".timetable")) == 0
  tab.click("Skip to the loaves")
  expect tab.count(css(".timetable")) == 2
  tab.click("Put the day aside")
  expect tab.count(css(".timetable")) == 0
}

test "every clash is marked, and Len speaks of the first" {
  tab = open_on("Market day", her_way)
  expect clashes(tab, "january") == "4 5" and clashes(tab, "august") == "4 5 6 7 8"
  expect column(tab, "august", 2)[8] == "11:32" and column(tab, "august", 3)[8] == "13:17"
  expect tab.texts(css(".in-january .timekeeping p")) == [
    "Step 4, Rest, needs Len when it ends at 12:51, but he’d be at the market, 09:00 to 13:00.",
    "It’s ready at 17:27, in time.",
  ]
  expect tab.texts(css(".first-clash .link")) == ["Step 4, Rest,", "Step 4, Rest,"]

  tab.click("The picnic")
  expect clashes(tab, "flat") == "6 7 8 9" and clashes(tab, "cottage") == "4 5 6 7 8 9"
  expect column(tab, "flat", 3)[8] == "00:10 next day" and tab.count(css(".in-time")) == 2
  expect tab.has_text(css(".in-flat .first-clash"), "he’d be in bed, 22:00 to 06:30 next day.")
  tab.click(css(".in-flat .first-clash .link"))
  expect tab.is_focused(css("#card-6"))
}

test "a Fold that runs on after he has left clashes, and the loaves are still hers" {
  tab = open_on("Market day", timed(for_market(), [(3, 10)]))
  said = "Step 3, Fold, needs Len from 08:55 to 09:05, but he’d be at the market, 09:00 to 13:00."
  expect clashes(tab, "january") == "3" and clashes(tab, "august") == "3"
  expect tab.texts(css(".trouble")) == [said, said]
  expect tab.texts(css(".score")).map(it => it.cut(',').0) == ["Her loaf", "Her loaf"]
  tab.click("Remove step 3")
  expect tab.has_text(css(".in-august .trouble"), "Step 3, Fold (since removed), needs Len")
}

test "a step that takes no time is marked as a clash, and Len speaks of an earlier one" {
  folded_twice = with_card_after(timed(her_way, [(2, 60)]), 3, :fold, :sign(:resists))
  tab = open_on("Market day", folded_twice)
  for kitchen in ["january", "august"] {
    expect column(tab, kitchen, 2)[3] == "09:11" and column(tab, kitchen, 3)[3] == "09:11"
  }

  expect clashes(tab, "january") == "2 3 4 5 6" and clashes(tab, "august") == "2 3 4 5 6 7 8 9"
  said = "Step 2, Rest, needs Len when it ends at 09:08, but he’d be at the market, 09:00 to 13:00."
  expect tab.texts(css(".trouble")) == [said, said]
}

test "a night in the fridge isn't named for a late picnic" {
  tab = open_on("The picnic", moved(for_picnic(), 6, :counter))
  expect column(tab, "cottage", 2)[3..5] == ["18:31", "06:31 next day"]
  expect tab.texts(css(".timekeeping p")) == [
    "It’s ready at 11:21 next day, in time.",
    "It’s ready at 13:55 next day, which is 1 h 55 min late. Step 6, Rest, took longest, at 5 h 15 min, not counting any time that he’s in bed.",
  ]
}

test "a step that Len gives up on makes lunch late, and the loaf sour" {
  tab = open_on("Jo comes to lunch", never_tripled())
  expect column(tab, "january", 3)[3] == "15:31" and column(tab, "august", 3)[3] == "15:31"
  expect tab.texts(css(".timekeeping p")) == [
    "It’s ready at 17:35, which is 4 h 35 min late. Step 4, Rest, took longest, at 8 h.",
    "It’s ready at 18:14, which is 5 h 14 min late. Step 4, Rest, took longest, at 8 h.",
  ]
  expect tab.texts(css(".aspect-taste .in-january :is(strong, .finished-amount)"))
    == ["Sour", "The finished loaf’s ripeness is 98, and hers was 27 to 90."]
}

test "a clash and lateness can come together, and he's only away on the first day" {
  tab = open_on("Market day", timed(her_way, [(1, 10), (2, 60), (3, 5), (4, 1440), (9, 1440)]))
  expect clashes(tab, "august") == "2 3" and column(tab, "august", 3)[3] == "09:15 next day"
  expect column(tab, "august", 3)[8].ends_with(" (2 days later)")
  expect tab.texts(css(".in-august .trouble .link")) == ["Step 2, Rest,", "Step 9, Rest,"]
}
