import test_tabs { BrowserTab, css, open_tab, wait }
import ./helpers {
  bake_through, for_lunch, for_market, for_picnic, open_on, open_with, put_on_table,
}
import ./recipe { her_way }

with test_tabs

test "the diary is shut until a win has been tasted, and then the ending points to it" {
  set_time_limit(120s)
  tab = open_tab("/")
  bake_through(tab)
  expect tab.count(css(".diary")) == 0
  put_on_table(tab, her_way)
  tab.click("Bake in both kitchens")
  expect tab.count(css(".diary")) == 0
  wait(11s)
  tab.click("his diary")
  expect tab.is_focused(css(".diary"))

  // It stays open through a bake that doesn't win, and a reload.
  tab.click("Remove step 3")
  tab.click("Bake in both kitchens")
  expect tab.count(css(".diary")) == 1
  tab.reload()
  expect tab.count(css(".diary")) == 1 and tab.count(css(".found")) == 0
}

test "each day gives its times, and a memory" {
  tab = open_with(her_way)
  bake_through(tab)
  expect tab.texts(css(".day h3")) == ["Jo comes to lunch", "Market day", "The picnic"]
  expect tab.texts(css(".day dd")) == [
    "January · August", "07:00", "never", "13:00",
    "January · August", "08:00", "at the market, 09:00 to 13:00", "19:00",
    "Jo’s flat · The cottage", "18:00", "in bed, 22:00 to 06:30 next day", "12:00 next day",
  ]
  expect tab.count(css(".day .hint")) == 3
}

fn loaves(tab: BrowserTab) -> List<Text> {
  tab.texts(css(".kitchen h3, .score, .weight, .finding, .last-bake"))
}

test "choosing a day shows the latest bake in its kitchens, just as it was" {
  set_time_limit(120s)
  tab = open_with(her_way)
  bake_through(tab)
  tab.click("Remove step 3")
  bake_through(tab)
  tab.click("Remove step 2")
  at_home = loaves(tab)
  tab.click("Away from home")
  away = loaves(tab)
  for title in ["Jo comes to lunch", "The picnic", "Market day"] {
    tab.click(title)
    expect tab.texts(css("#kitchens-title, .diary [aria-pressed=true]")) == [title, title]
    expect loaves(tab) == if title == "The picnic" { away } else { at_home }
  }

  expect tab.count(css(".journal tbody tr")) == 2
}

test "there are three ways to put a day aside" {
  set_time_limit(120s)
  tab = open_with(her_way)
  bake_through(tab)
  (button, kitchen) =
    each(("Market day", "january"), ("Put the day aside", "january"), ("Away from home", "flat"))
  tab.click("Market day")
  tab.click("At home")  // That tab is already selected, so nothing happens.
  expect tab.count(css(".chosen")) == 1
  tab.click(button)
  expect tab.is_visible("The kitchens") and tab.count(css(".chosen")) == 0
  expect tab.count(css(".kitchen.in-{kitchen}")) == 1
}

// The angles of the hour and minute hands.
fn hands(tab: BrowserTab, kitchen: Str) -> List<Text> {
  ["hour", "minute"].map(it => tab.attribute(css(".in-{kitchen} .{it}-hand"), "transform") else "")
}

test "the wall clocks keep the day's time" {
  tab = open_with(for_picnic())
  bake_through(tab)
  tab.click("The picnic")
  expect hands(tab, "flat") == ["rotate(311)", "rotate(138)"]  // 10:23
  tab.type("Wind back", "0")
  expect hands(tab, "cottage") == ["rotate(180)", "rotate(0)"]
  tab.click("Market day")
  expect hands(tab, "august") == ["rotate(240)", "rotate(0)"]
  tab.click("Put the day aside")
  expect hands(tab, "august") == ["rotate(210)", "rotate(0)"]
}

test "starting again in either tab shuts the diary, and it opens again with no day chosen" {
  set_time_limit(120s)
  first = open_with(her_way)
  bake_through(first)
  second = open_tab("/")
  first.click("The picnic")
  second.click("Market day")
  second.click("Start again")
  second.click("Clear the table")
  for tab in [first, second] {
    expect tab.count(css(".diary")) == 0 and tab.is_visible("The kitchens")
  }

  put_on_table(second, her_way)
  bake_through(second)
  for tab in [first, second] {
    expect tab.count(css(".day")) == 3 and tab.count(css(".chosen")) == 0
  }
}

test "a day is ticked once its loaves are cut, whichever is chosen, and three earn a last word" {
  set_time_limit(120s)
  tab = open_with(for_market())
  bake_through(tab)
  expect tab.texts(css(".day-market .tick")) == ["Met by bake 1"] and tab.count(css(".tick")) == 1
  tab.click("Market day")
  expect tab.texts(css(".onward")) == ["He ticks it off. There’s more to do in his diary."]
  put_on_table(tab, for_picnic())
  bake_through(tab)
  put_on_table(tab, for_lunch())
  tab.click("Bake in both kitchens")
  expect tab.count(css(".tick")) == 2 and tab.count(css(".last-word")) == 0
  tab.click("Skip to the loaves")
  expect tab.texts(css(".tick")) == ["Met by bake 3", "Met by bake 1", "Met by bake 2"]
  expect tab.count(css(".last-word")) == 1
  tab.click("Jo comes to lunch")
  expect tab.texts(css(".onward"))
    == ["All three days are ticked, and Len has a last word in his diary."]
}

test "two tabs that bake at once each tick a day" {
  set_time_limit(120s)
  first = open_with(for_lunch())
  second = open_tab("/")
  first.click("Bake in both kitchens")
  put_on_table(second, for_picnic())
  bake_through(second)
  first.click("Skip to the loaves")
  for tab in [first, second] {
    expect tab.texts(css(".tick")) == ["Met by bake 1", "Met by bake 2"]
  }
}

// The page saved this before it had a diary.
const older_journal: List<Text> = [
  `{"entries":[{"number":7,"cards":[`,
  `{"id":1,"work":{"mix":[{"flour":500,"water":360,"salt":10,"yeast":4},"warm"]},"ending":{"sign":"smooth"}},`,
  `{"id":2,"work":{"rest":"counter"},"ending":{"clock":20}},`,
  `{"id":3,"work":"fold","ending":{"sign":"resists"}},`,
  `{"id":4,"work":{"rest":"cupboard"},"ending":{"sign":"doubled"}},`,
  `{"id":5,"work":"shape","ending":{"sign":"taut"}},`,
  `{"id":6,"work":{"rest":"cupboard"},"ending":{"sign":"slow_dent"}},`,
  `{"id":7,"work":{"bake":[230,true]},"ending":{"clock":25}},`,
  `{"id":8,"work":{"bake":[230,false]},"ending":{"sign":"conker"}},`,
  `{"id":9,"work":{"rest":"counter"},"ending":{"sign":"cool"}}],`,
  `"marks":[`,
  `{"kitchen":"january","aspects_right":5,"has_stalled":false,"is_her_loaf":true},`,
  `{"kitchen":"august","aspects_right":5,"has_stalled":false,"is_her_loaf":true},`,
  `{"kitchen":"flat","aspects_right":5,"has_stalled":false,"is_her_loaf":true},`,
  `{"kitchen":"cottage","aspects_right":5,"has_stalled":false,"is_her_loaf":true}]}]}`,
]

test "a bake in a journal that was already saved counts" {
  tab = open_tab("/")
  tab.store(:local, "journal", older_journal.join(""))
  tab.reload()
  expect tab.texts(css(".day-lunch .tick")) == ["Met by bake 7"] and tab.count(css(".tick")) == 1
}

test "the diary doesn't push the ending off the screen as it opens, and is found from its top" {
  set_time_limit(120s)
  tab = open_with(her_way)
  (width, is_skipped) = each((1200, false), (1200, true), (360, true))
  tab.resize(width, 700)
  tab.click("Bake in both kitchens")
  if is_skipped { tab.click("Skip to the loaves") } else { wait(11s) }
  expect 0.0 <= tab.bounding_box(css(".found")).y <= 300.0
  tab.click("his diary")
  expect 0.0 <= tab.bounding_box(css(".diary")).y <= 300.0
}

test "random use never breaks a day" {
  set_time_limit(120s)
  tab = open_on("Market day", for_market())
  tab.run_random_steps(60)
}
