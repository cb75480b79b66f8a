import test_tabs { BrowserTab, css, open_tab, wait }
import ./helpers { bake_through, for_picnic, open_with, put_on_table }
import ./recipe { her_way }

with test_tabs

test "the diary is shut until a win has been tasted, and then the ending points to it" {
  set_time_limit(120s)
  tab = open_tab("/")
  bake_through(tab)
  expect tab.count(css(".diary")) == 0
  put_on_table(tab, her_way)
  tab.click("Bake in both kitchens")
  expect tab.count(css(".diary")) == 0
  wait(11s)
  tab.click("his diary")
  expect tab.is_focused(css(".diary"))

  // It stays open through a bake that doesn't win, and a reload.
  tab.click("Remove step 3")
  tab.click("Bake in both kitchens")
  expect tab.count(css(".diary")) == 1
  tab.reload()
  expect tab.count(css(".diary")) == 1 and tab.count(css(".found")) == 0
}

test "each day gives its times, and a memory" {
  tab = open_with(her_way)
  bake_through(tab)
  expect tab.texts(css(".day h3")) == ["Jo comes to lunch", "Market day", "The picnic"]
  expect tab.texts(css(".day dd")) == [
    "January · August", "07:00", "never", "13:00",
    "January · August", "08:00", "at the market, 09:00 to 13:00", "19:00",
    "Jo’s flat · The cottage", "18:00", "in bed, 22:00 to 06:30 next day", "12:00 next day",
  ]
  expect tab.count(css(".day .hint")) == 3
}

fn loaves(tab: BrowserTab) -> List<Text> {
  tab.texts(css(".kitchen h3, .score, .weight, .finding, .last-bake"))
}

test "choosing a day shows the latest bake in its kitchens, just as it was" {
  set_time_limit(120s)
  tab = open_with(her_way)
  bake_through(tab)
  tab.click("Remove step 3")
  bake_through(tab)
  tab.click("Remove step 2")
  at_home = loaves(tab)
  tab.click("Away from home")
  away = loaves(tab)
  for title in ["Jo comes to lunch", "The picnic", "Market day"] {
    tab.click(title)
    expect tab.texts(css("#kitchens-title, .diary [aria-pressed=true]")) == [title, title]
    expect loaves(tab) == if title == "The picnic" { away } else { at_home }
  }

  expect tab.count(css(".journal tbody tr")) == 2
}

test "there are three ways to put a day aside" {
  tab = open_with(her_way)
  bake_through(tab)
  (button, kitchen) =
    each(("Market day", "january"), ("Put the day aside", "january"), ("Away from home", "flat"))
  tab.click("Market day")
  tab.click(button)
  expect tab.is_visible("The kitchens") and tab.count(css(".chosen")) == 0
  expect tab.count(css(".kitchen.in-{kitchen}")) == 1
}

// The angles of the hour and minute hands.
fn hands(tab: BrowserTab, kitchen: Str) -> List<Text> {
  ["hour", "minute"].map(it => tab.attribute(css(".in-{kitchen} .{it}-hand"), "transform") else "")
}

test "the wall clocks keep the day's time" {
  tab = open_with(for_picnic())
  bake_through(tab)
  tab.click("The picnic")
  expect hands(tab, "flat") == ["rotate(311)", "rotate(138)"]  // 10:23
  tab.type("Wind back", "0")
  expect hands(tab, "cottage") == ["rotate(180)", "rotate(0)"]
  tab.click("Market day")
  expect hands(tab, "august") == ["rotate(240)", "rotate(0)"]
  tab.click("Put the day aside")
  expect hands(tab, "august") == ["rotate(210)", "rotate(0)"]
}

test "starting again in either tab shuts the diary, and it opens again with no day chosen" {
  first = open_with(her_way)
  bake_through(first)
  second = open_tab("/")
  first.click("The picnic")
  second.click("Market day")
  second.click("Start again")
  second.click("Clear the table")
  for tab in [first, second] {
    expect tab.count(css(".diary")) == 0 and tab.is_visible("The kitchens")
  }

  put_on_table(second, her_way)
  bake_through(second)
  for tab in [first, second] {
    expect tab.count(css(".day")) == 3 and tab.count(css(".chosen")) == 0
  }
}
