import test_tabs { css }
import ./helpers {
  bake_through, chilled, for_lunch, for_market, for_picnic, moved, open_on, open_with, timed,
  with_mix_after,
}
import ./recipe { Card, her_way }
import ./weights { Portion }

with test_tabs

const write_out = "Write it out on a clean card"

test "a Mix that weighs nothing out is written on the clean card as kneading" {
  tab = open_with(with_mix_after(her_way, 1, Portion {}))
  bake_through(tab)
  expect tab.is_visible("“There you are,” he says.")
  tab.click(write_out)
  expect tab.texts(css(".fair-copy li"))[1] == "Knead it for 5 min."
}

test "Len has his own words for each day that's met" {
  (cards, title, words) = each<(List<Card>, Text, Text)>(
    (for_lunch(), "Jo comes to lunch", "“Come in, love. It’s just cool enough to cut.”"),
    (for_market(), "Market day", "“So that’s how we got to the market.”"),
    (for_picnic(), "The picnic", "“A night’s sleep, and sandwiches.”"),
  )
  tab = open_with(cards)
  bake_through(tab)
  tab.click(title)
  expect tab.texts(css(".said")) == [words]
}

test "a day's clean card has its name and both timetables, for the cards that were baked" {
  set_time_limit(120s)
  tab = open_on("The picnic", for_picnic())
  expect tab.is_visible("It’s her loaf in both kitchens, and it fits his day.")
  tab.click("Remove step 2")
  tab.click(write_out)
  expect tab.texts(css(".fair-copy :is(h3, h4)")) == ["The picnic", "Jo’s flat", "The cottage"]
  expect tab.texts(css(".fair-copy li"))[3] == "Rest it in the fridge for 12 h."
  expect tab.texts(css(".fair-copy tbody tr:last-child td:last-child"))
    == ["10:23 next day", "11:36 next day"]
  expect tab.texts(css(".fair-copy td")) == tab.texts(css(".kitchen td"))
}

test "a day has a clean card only if the latest bake meets it in both kitchens" {
  set_time_limit(120s)
  misfit = "It’s her loaf in both kitchens, but it doesn’t fit his day."
  (title, cards, news) = each(
    ("Market day", for_lunch(), misfit),
    ("Market day", timed(for_market(), [(3, 10)]), misfit),
    ("The picnic", moved(for_picnic(), 6, :counter), misfit),
    ("Market day", timed(chilled(300), [(9, 10)]), "Neither loaf is hers yet."),
  )
  tab = open_on(title, cards)
  expect tab.is_visible(news) and not tab.is_visible(write_out)
  expect tab.count(css(".day.chosen .tick")) == 0
}

test "loaves that are cut hot on market day are in time, with no clash, but aren't hers" {
  tab = open_on("Market day", timed(chilled(300), [(9, 10)]))
  expect tab.count(css(".clash, .trouble")) == 0 and tab.count(css(".in-time")) == 2
  expect tab.texts(css(".faulty strong")) == ["Smeared by the knife", "Smeared by the knife"]
}

test "with the day put aside, the ending is the usual one, and its clean card has no timetable" {
  set_time_limit(120s)
  tab = open_on("Jo comes to lunch", for_lunch())
  expect tab.count(css(".found")) == 1 and not tab.is_visible("“There you are,” he says.")
  tab.click("Put the day aside")
  expect tab.is_visible("“There you are,” he says.")
  tab.click(write_out)
  expect tab.count(css(".fair-copy li")) == 9 and tab.count(css(".occasion, .timetable")) == 0
}

test "a day's clean card is printed by itself, on one sheet" {
  set_time_limit(120s)
  tab = open_on("The picnic", for_picnic())
  tab.resize(720, 960)
  tab.click(write_out)
  tab.set_printing(true)
  for sheet in ["html", ".fair-copy"] { expect tab.bounding_box(css(sheet)).height <= 960.0 }
  expect tab.is_visible(css(".occasion")) and not tab.is_visible("Len’s diary")
  expect tab.is_visible(css(".fair-copy td", text: "11:36 next day"))
}

test "a day's clean card opens at its top, though it's taller than a phone" {
  set_time_limit(120s)
  tab = open_on("The picnic", for_picnic())
  tab.resize(360, 700)
  tab.click(write_out)
  expect tab.bounding_box(css(".fair-copy h2")).y >= 0.0
  expect not tab.overflows_horizontally(css(".fair-copy"))
}
