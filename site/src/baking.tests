import test_tabs { BrowserTab, css, open_tab, wait }
import ./helpers {
  bake_through, her_way_but, moved, news_on, open_with, pair_showing, put_on_table, store_journal,
}
import ./recipe { Card, her_way }

with test_tabs

const bake_button = "Bake in both kitchens"
const ending = "“There you are,” he says."

// This never cools in August, and makes her loaf in the other three kitchens.
const cooled_by_the_boiler: List<Card> = moved(her_way, 9, :cupboard)

fn has_her_loaf(tab: BrowserTab) -> List<Bool> {
  tab.texts(css(".score")).map(score => score.starts_with("Her loaf"))
}

test "whichever kitchens have her loaf, the news in either pair tells truly whether it's a win" {
  set_time_limit(120s)
  tab = open_with(
    each<List<Card>>(
      her_way,
      her_way_but(8, :clock(20)),
      her_way_but(8, :clock(15)),
      her_way_but(8, :clock(10)),
      her_way_but(6, :clock(75)),
      her_way_but(6, :clock(180)),
      cooled_by_the_boiler,
    )
  )
  bake_through(tab)
  wins = has_her_loaf(tab) == [true, true]
  expect (news_on(tab) == "It’s her loaf in both kitchens.") == wins

  tab.click("Away from home")
  away = match has_her_loaf(tab) {
    [true, true] => "Jo’s flat and the cottage have her loaf"
    [true, false] => "Jo’s flat has her loaf and the cottage doesn’t"
    [false, true] => "The cottage has her loaf and Jo’s flat doesn’t"
    else => "Neither Jo’s flat nor the cottage has her loaf"
  }

  at_home = if wins { "both have it" } else { "don’t both have it" }
  expect news_on(tab).starts_with(away) and news_on(tab).ends_with(" January and August {at_home}.")
}

test "her loaf in both kitchens away from home isn't a win, wherever the page was when it was baked" {
  tab = open_with(cooled_by_the_boiler)
  is_baked_away = each(false, true)
  if is_baked_away { tab.click("Away from home") }
  bake_through(tab)
  if not is_baked_away { tab.click("Away from home") }
  expect pair_showing(tab) == "Away from home" and tab.count(css(".found, .diary")) == 0
  expect news_on(tab)
    == "Jo’s flat and the cottage have her loaf, but January and August don’t both have it."
}

test "a first win that's baked away from home turns the page to its ending, and the next doesn't" {
  set_time_limit(120s)
  tab = open_with(her_way_but(8, :clock(20)))
  tab.click("Away from home")
  tab.click(bake_button)
  wait(11s)
  expect pair_showing(tab) == "At home" and tab.is_visible(ending)
  expect tab.is_visible("Len’s diary")

  tab.click("Away from home")
  expect tab.texts(css(".faulty strong")) == ["Burnt", "Too pale"]
  expect news_on(tab)
    == "Neither Jo’s flat nor the cottage has her loaf, but January and August both have it."

  tab.click("End step 8 by a sign")
  tab.type("Sign for step 8", "until it is conker brown")
  bake_through(tab)
  expect pair_showing(tab) == "Away from home"
  expect news_on(tab)
    == "Jo’s flat and the cottage have her loaf, and January and August both have it."
}

type Viewing = watched | skipped | baked_twice | edited_meanwhile

// These are all the places where a win shows.
fn gives_away_a_win(tab: BrowserTab) -> Bool {
  tab.count(css(".found, .diary, .journal")) > 0 or news_on(tab).contains("January")
}

test "however a bake is seen out, the page turns home just for the first win, and not before" {
  set_time_limit(120s)
  (cards, wins) = each((her_way_but(8, :clock(20)), true), (cooled_by_the_boiler, false))
  (has_won_before, viewing) = (each(false, true), each(Viewing.all))
  tab = open_with(her_way)
  if has_won_before { bake_through(tab) }
  put_on_table(tab, cards)
  tab.click("Away from home")
  tab.click(bake_button)
  if viewing == :baked_twice { tab.click(bake_button) }
  if viewing == :edited_meanwhile { tab.click("Remove step 3") }
  expect pair_showing(tab) == "Away from home" and gives_away_a_win(tab) == has_won_before
  expect news_on(tab) == "The same cards, followed to the letter in Jo’s flat and the cottage…"

  if viewing == :watched { wait(11s) } else { tab.click("Skip to the loaves") }
  is_first_win = wins and not has_won_before
  expect (pair_showing(tab) == "At home") == is_first_win and tab.is_visible(ending) == is_first_win

  // The bake has been seen out by now, so winding it back turns nothing.
  tab.click("Away from home")
  tab.type("Wind back", "0")
  expect pair_showing(tab) == "Away from home"
}

test "a first win's ending is in view, whether it's played or not" {
  set_time_limit(120s)
  (width, is_played) = (each(320, 1200), each(false, true))
  tab = open_with(her_way_but(8, :clock(20)))
  tab.resize(width, 700)
  tab.set_reduced_motion(not is_played)
  tab.click("Away from home")
  if is_played { bake_through(tab) } else { tab.click(bake_button) }
  wait(1s)
  expect pair_showing(tab) == "At home" and 0.0 <= tab.bounding_box(css(".found")).y <= 300.0
}

test "a first win that's cut short by another bake leaves the ending to that one, if it wins" {
  (cards, wins) = each<(List<Card>, Bool)>((her_way, true), (her_way_but(8, :clock(10)), false))
  tab = open_with(her_way_but(8, :clock(20)))
  tab.click("Away from home")
  tab.click(bake_button)
  put_on_table(tab, cards)
  tab.click(bake_button)
  expect pair_showing(tab) == "Away from home" and not gives_away_a_win(tab)
  tab.click("Skip to the loaves")
  expect (pair_showing(tab) == "At home") == wins and tab.is_visible("Len’s diary")
}

test "a win in another tab neither turns this one, nor becomes its news" {
  (first, second) = (open_with(cooled_by_the_boiler), open_tab("/"))
  first.click("Away from home")
  first.click(bake_button)
  put_on_table(second, her_way)
  bake_through(second)
  put_on_table(second, cooled_by_the_boiler)
  first.click("Skip to the loaves")
  expect pair_showing(first) == "Away from home" and first.is_visible("Len’s diary")
  expect news_on(first).ends_with("January and August don’t both have it.")
}

test "a diary that's opened by another tab's win doesn't push this one's loaves off the screen" {
  set_time_limit(120s)
  tab = open_tab("/")
  tab.resize(1200, 700)
  tab.click(bake_button)
  store_journal(tab, [her_way])
  tab.click("Skip to the loaves")
  wait(1s)
  expect tab.is_visible("Len’s diary") and tab.bounding_box(css(".diary")).y < 0.0
  expect -1.0 <= tab.bounding_box(css("#kitchens")).y <= 50.0
}

test "a tab that slept through the first win doesn't take its own for the first" {
  tab = open_with(her_way_but(8, :clock(20)))
  store_journal(tab, [her_way], is_heard: false)
  tab.click("Away from home")
  bake_through(tab)
  expect pair_showing(tab) == "Away from home"
}
