import test_tabs { BrowserTab, css, open_tab }
import ./helpers {
  bake_through, baked_on, her_way_but, her_way_with, her_way_without, kneaded_on, kneaded_twice,
  open_with, short_mix_with, with_mix_after,
}
import ./recipe { Card, her_way }
import ./weights { Portion }

with test_tabs

test "Len's first guess fails differently in the two kitchens" {
  tab = open_tab("/")
  expect tab.count(css("blockquote")) == 5 and tab.count(css(".finding")) == 0
  bake_through(tab)
  expect tab.texts(css(".finding.in-january strong"))
    == ["Tall and round", "Crumbly, like cake", "Raw in the middle", "Too pale", "Short of salt"]
  expect tab.texts(css(".finding.in-august strong"))
    == ["Sunken", "Ragged", "Raw in the middle", "Too pale", "Short of salt"]

  // The cards take 10 + 90 + 3 + 75 + 30 minutes.
  expect tab.texts(css(".score"))
    == ["1 of 5 as he remembers, in 3 h 28 min", "0 of 5 as he remembers, in 3 h 28 min"]

  // Each of 30 minutes at 210 °C takes 0.525% of the 340 g of water.
  expect tab.texts(css(".in-august .weight")) == ["852 g of dough − 53 g of steam = 799 g"]
}

test "a criticism says what its step did, and leads to that card wherever it has moved" {
  tab = open_tab("/")
  bake_through(tab)
  expect tab.texts(css(".aspect-taste .in-august .cause"))
    == ["Step 1, Mix, left the salt at 1% of the flour."]
  tab.click("Remove step 3")
  tab.click(css(".aspect-crust .in-january .link"))
  expect tab.is_focused(css("[aria-label='Step 4: Bake']"))
  expect tab.is_visible("The cards have changed since these loaves. Bake again to try them.")
}

test "a criticism of a card that has gone doesn't pass to the one that replaces it" {
  tab = open_tab("/")
  bake_through(tab)
  tab.click("Remove step 5")
  expect tab.is_disabled("Bake in both kitchens")
  tab.click("Add a Bake card")
  expect tab.texts(css(".aspect-crust .in-january .cause"))
    == ["Step 5, Bake (since removed), left the browning at 49%."]
}

test "a criticism doesn't pass to a new card when the bake was saved and the recipe was lost" {
  tab = open_tab("/")
  is_damaged = each(false, true)
  tab.set_storage_full(not is_damaged)
  tab.click("Add a Bake card")
  tab.type("Time for step 6", "for 1 h")
  tab.set_storage_full(false)
  bake_through(tab)
  if is_damaged { tab.store(:local, "recipe", "tea") }
  tab.reload()
  tab.click("Add a Rest card")
  expect tab.texts(css("[aria-label='Step 6: Rest'] .blame li")) == []
  expect tab.has_text(css(".aspect-crust .in-january .cause"), "Step 6, Bake (since removed),")
}

test "an excess, a loss and a missing step each have their own evidence" {
  // Under the lid, 25 minutes brown it by 0.6% each, and then 30 more by 2.4%.
  burnt = "Step 8, Bake, took the browning from 15% to 87%."
  deflated = "Step 5, Shape, took its size from 2.0× down to 1.3×."
  unshaped = "Step 6, Bake, baked it with its skin still at 0% taut."
  (cards, causes) = each(
    (her_way_but(8, :clock(30)), "{burnt}"),
    (her_way_without(6), "{deflated} {deflated}"),  // It's both squat and dense.
    (her_way_without(5), "{unshaped}"),
  )
  tab = open_with(cards)
  bake_through(tab)
  expect tab.texts(css(".in-january .cause")).join(" ") == causes
}

test "a sign that will never come is reported for that kitchen alone" {
  tab = open_with(her_way)
  tab.type("Place for step 9", "by the boiler")  // That's 25 °C in January, and 37 °C in August.
  bake_through(tab)
  expect tab.texts(css(".in-august .stall")) == [
    "Step 9, Rest, waits until the loaf is cool, and here that will never happen. Len gave up after 8 h.",
  ]
  expect tab.count(css(".in-january .stall")) == 0
  expect tab.texts(css("#card-9 .danger")) == ["August: never"]
  expect tab.is_visible("January has her loaf, but the other kitchen doesn’t.")
}

test "Len gives up on a Mix after 20 min, and on a Fold after 10" {
  var folded_thin = short_mix_with([])
  folded_thin[2].ending = :sign(:windowpane)
  (cards, step, time) = each(
    (her_way_but(1, :sign(:windowpane)), "Step 1, Mix", "20 min"),
    (folded_thin, "Step 3, Fold", "10 min"),
  )
  tab = open_with(cards)
  bake_through(tab)
  stall = "{step}, waits until it stretches paper thin, and here that will never happen. Len gave up after {time}."
  expect tab.texts(css(".stall")) == [stall, stall]
}

test "a weight that's still being typed goes into the bake" {
  tab = open_tab("/")
  tab.type("Salt in step 1", "10")
  bake_through(tab)
  expect tab.has_text(css(".in-august .weight"), "857 g of dough")
}

test "each criticism is pinned to its card as well" {
  tab = open_with(her_way_but(6, :clock(90)))
  bake_through(tab)
  expect tab.texts(css("#card-6 .blame li")) == ["January: close and heavy", "August: caverns"]
  expect tab.count(css(".blame li")) == 2
  tab.click("Remove step 2")
  bake_through(tab)
  expect tab.texts(css("[aria-label='Step 5: Rest'] .blame li")).has("January: close and heavy")
}

test "a short mix is named, and not the Fold or the kneading that could add no more" {
  (cards, fourth_took) = each<(List<Card>, Text?)>(
    (short_mix_with([]), none),
    (short_mix_with([(:fold, :sign(:resists))]), "0 min"),
    (short_mix_with([(:mix(Portion {}, :tap), :clock(5))]), "5 min"),
  )
  tab = open_with(cards)
  bake_through(tab)
  if fourth_took is some(time) {
    expect tab.texts(css("#card-4 .last-bake b")) == [time, time]
  }

  cause = "Step 1, Mix, left its strength at 20."
  expect tab.texts(css(".cause")) == [cause, cause]
  expect tab.has_text(css(".aspect-holes .in-january"), "The mixing stopped before")
  expect not tab.screen().contains("The recipe has no")
  expect tab.texts(css("#card-1 .blame li"))
    == ["January: crumbly, like cake", "August: crumbly, like cake"]
  expect tab.count(css(".blame li")) == 2
  tab.click(css(".aspect-holes .in-august .link"))
  expect tab.is_focused(css("#card-1"))
}

test "a mix of two minutes answers for both its weakness and its streaks" {
  tab = open_with(her_way_but(1, :clock(2)))
  bake_through(tab)
  for kitchen in ["january", "august"] {
    expect tab.texts(css(".in-{kitchen} .cause"))
      == ["Step 1, Mix, left its strength at 10.", "Step 1, Mix, left the mixing at 50%."]
  }

  expect tab.count(css("#card-1 .blame li")) == 4
}

test "a Fold or a Rest that did stop short is named" {
  (cards, id, fault, cause) = each(
    (her_way_but(3, :clock(1)), 3, "crumbly, like cake", "Step 3, Fold, left its strength at 49."),
    (
      her_way_but(6, :sign(:half_risen)),
      6,
      "close and heavy",
      "Step 6, Rest, left its size at 1.5×.",
    ),
  )
  tab = open_with(cards)
  bake_through(tab)
  expect tab.texts(css(".aspect-holes .cause")) == [cause, cause]
  badges = tab.texts(css("#card-{id} .blame li"))
  expect badges.has("January: {fault}") and badges.has("August: {fault}")
}

test "a rest and a second Fold make up for a short mix" {
  tab = open_with(short_mix_with([(:rest(:counter), :clock(20)), (:fold, :sign(:resists))]))
  bake_through(tab)
  expect tab.count(css(".cause")) == 0 and tab.count(css(".found")) == 1
}

test "with no Rest after the oven, Len says so, and names the Bake that made the loaf hot" {
  tab = open_with(baked_on)
  bake_through(tab)
  for kitchen in ["january", "august"] {
    expect tab.texts(css(".aspect-crumb .in-{kitchen} p")) == [
      "It was cut hot, before the crumb had set. A loaf needs time to cool. The recipe has no Rest after the first Bake.",
      "Step 8, Bake, left the middle at 99 °C.",
    ]
  }
}

test "with no Fold, Len says so, though it's a Rest that he names" {
  (cards, step, in_january, in_august) = each(
    (kneaded_on, 4, ("46 down to 43", 41), ("46 down to 44", 43)),
    (kneaded_twice, 5, ("54 down to 50", 48), ("53 down to 51", 50)),
  )
  tab = open_with(cards)
  bake_through(tab)
  for (kitchen, (fall, strength)) in [("january", in_january), ("august", in_august)] {
    expect tab.texts(css(".aspect-holes .in-{kitchen} p")) == [
      "The walls between the bubbles were weak. Dough loses strength all the while that it rests. The recipe has no Fold.",
      "Step {step}, Rest, took its strength from {fall}.",
      "The finished loaf’s strength is {strength}, and hers was 54 to 84.",
    ]
  }
}

test "with no Shape, Len says so of the sprawling, and not of the taste" {
  tab = open_with(her_way.filter(card => card.work is not :shape))
  bake_through(tab)
  for kitchen in ["january", "august"] {
    expect tab.texts(css(".aspect-shape .in-{kitchen} p")) == [
      "Without a freshly tightened skin, dough spreads as it rises. The recipe has no Shape.",
      "Step 6, Bake, baked it with its skin still at 0% taut.",
    ]
  }

  expect tab.texts(css(".aspect-taste .in-august p"))[0]
    == "Flavour takes time. A longer rest gives it that, and so does less yeast."
  expect tab.texts(css(".aspect-taste .in-august .link")) == ["Step 5, Rest,"]
}

test "with no Rest before the oven, Len says so of the shape, the holes and the taste" {
  tab = open_with([her_way[0], her_way[2], her_way[4]] + her_way[6..])
  bake_through(tab)
  missing = "The recipe has no Rest before the first Bake."
  expect tab.texts(css(".faulty.in-january strong")) == ["Squat", "Close and heavy", "Bland"]
  expect tab.texts(css(".faulty.in-january p:not(.cause)")) == [
    "It had hardly risen when it went into the oven. {missing}",
    "The bubbles hadn’t filled up when the oven set them. {missing}",
    "Flavour takes time, and it went into the oven without any. {missing}",
    "The finished loaf’s ripeness is 0, and hers was 27 to 90.",
  ]
}

test "a weak loaf's strength is set beside hers, as well as what the step left" {
  tab = open_with(her_way_but(1, :sign(:blended)))
  bake_through(tab)
  for (kitchen, strength) in [("january", 48), ("august", 50)] {
    expect tab.texts(css(".aspect-holes .in-{kitchen} p"))[1..] == [
      "Step 1, Mix, left its strength at 20.",
      "The finished loaf’s strength is {strength}, and hers was 54 to 84.",
    ]
  }
}

test "a bland loaf's ripeness is set beside hers, and a sprawling one has no such numbers" {
  tab = open_with(her_way.filter(card => card.work is not :shape))
  bake_through(tab)
  expect tab.texts(css(".faulty.in-august strong")).has("Sprawling")
  expect tab.texts(css(".in-august .finished-amount"))
    == ["The finished loaf’s ripeness is 24, and hers was 27 to 90."]
}

test "a rubbery loaf's strength is given, and not just the part that it didn't need" {
  again = her_way[1..3].map(card => (card.work, card.ending))
  tab = open_with(short_mix_with(again + again + again))
  bake_through(tab)
  expect tab.texts(css(".aspect-crumb .in-august strong")) == ["Rubbery"]

  // It's 84.295, which would pass for hers if it were rounded any other way.
  expect tab.texts(css(".aspect-crumb .in-august .finished-amount"))
    == ["The finished loaf’s strength is 85, and hers was 54 to 84."]
}

test "a sour loaf's ripeness is the same number for the step and for the loaf" {
  tab = open_with(her_way_but(6, :clock(360)))
  bake_through(tab)
  expect tab.texts(css(".aspect-taste .in-august strong")) == ["Sour"]
  expect tab.texts(css(".aspect-taste .in-august p"))[1..] == [
    "Step 6, Rest, took its ripeness from 25 to 107.",
    "The finished loaf’s ripeness is 107, and hers was 27 to 90.",
  ]
}

test "a bland loaf that rested by the clock is offered a longer rest, and not less yeast" {
  tab = open_tab("/")
  tab.type("Salt in step 1", "10")
  tab.type("Yeast in step 1", "5")
  bake_through(tab)
  expect tab.has_text(css(".in-january .score"), "1 of 5")
  expect tab.texts(css(".aspect-taste .in-january :is(strong, p)")) == [
    "Bland",
    "Flavour takes time. A longer rest gives it that.",
    "Step 4, Rest, left its ripeness at 19.",
    "The finished loaf’s ripeness is 19, and hers was 27 to 90.",
  ]
}

test "a bland loaf that waited for its rise is offered less yeast, and that mends it" {
  tab = open_with(her_way)
  tab.click("Remove step 4")
  bake_through(tab)
  expect tab.texts(css(".aspect-taste .in-august :is(strong, p)"))[..3] == [
    "Bland",
    "Flavour takes time. A longer rest gives it that, and so does less yeast.",
    "Step 5, Rest, left its ripeness at 21.",
  ]
  tab.type("Yeast in step 1", "3")
  bake_through(tab)
  expect tab.is_visible("It’s her loaf in both kitchens.")
}

test "when a second Mix tips the loaf over, Len gives the loaf's amount as well as step 1's" {
  (added, aspect, headline, step_left, loaf_has) = each(
    (
      Portion { flour: 160, water: 115, salt: 3 },
      "shape",
      "Too big",
      "the flour at 500 g",
      "flour is 660 g",
    ),
    (
      Portion { water: 50 },
      "shape",
      "A puddle",
      "the water at 72% of the flour",
      "water is 82% of the flour",
    ),
    (
      Portion { salt: 5 },
      "taste",
      "Salty",
      "the salt at 2% of the flour",
      "salt is 3% of the flour",
    ),
    (
      Portion { yeast: 3 },
      "taste",
      "Tastes of yeast",
      "the yeast at 0.8% of the flour",
      "yeast is 1.4% of the flour",
    ),
  )
  tab = open_with(with_mix_after(her_way, 2, added))
  bake_through(tab)
  for kitchen in ["january", "august"] {
    expect tab.texts(css(".aspect-{aspect} .in-{kitchen} strong")) == [headline]
    expect tab.texts(css(".aspect-{aspect} .in-{kitchen} p"))[1..]
      == ["Step 1, Mix, left {step_left}.", "The finished loaf’s {loaf_has}."]
  }
}

test "when a third Bake burns the loaf, Len gives the loaf's browning as well as step 8's" {
  extra = Card { id: 10, work: :bake(230, false), ending: :clock(10) }
  tab = open_with(her_way[..8] + [extra] + her_way[8..])
  bake_through(tab)
  for kitchen in ["january", "august"] {
    expect tab.texts(css(".aspect-crust .in-{kitchen} :is(strong, p)")) == [
      "Burnt",
      "The crust went past brown, and turned bitter.",
      "Step 8, Bake, took the browning from 15% to 60%.",
      "The finished loaf’s browning is 84%.",
    ]
  }
}

test "a dry loaf is given the water that it lost in all, as well as in the named Bake" {
  tab = open_with(her_way_but(7, :clock(75)))
  bake_through(tab)
  expect tab.texts(css(".score")).map(score => score[..6]) == ["4 of 5", "4 of 5"]
  for kitchen in ["january", "august"] {
    expect tab.texts(css(".faulty.in-{kitchen} :is(strong, p)")) == [
      "Dry",
      "Too much of its water left as steam during a long bake.",
      "Step 7, Bake, took the water lost from 0 g to 77 g.",
      "The finished loaf’s water lost is 91 g.",
    ]
  }
}

test "an amount that's the same for the step and the loaf is given just once" {
  tab = open_with(her_way_with(660, 360, 10, 4))
  bake_through(tab)
  for kitchen in ["january", "august"] {
    expect tab.texts(css(".aspect-shape .in-{kitchen} p"))[1..]
      == ["Step 1, Mix, left the flour at 660 g."]
  }
}

// Each kitchen's headline for this aspect, and its explanation.
fn said_of(tab: BrowserTab, aspect: Str) -> List<Text> {
  tab.texts(css(".aspect-{aspect} .finding > :is(strong, strong + p)"))
}

test "a salty loaf with no yeast isn't said to have risen, or to have had its yeast slowed" {
  tab = open_with(her_way_with(500, 360, 20, 0))
  bake_through(tab)
  expect tab.texts(css(".score")).map(score => score[..6]) == ["2 of 5", "2 of 5"]
  expect tab.texts(css(".faulty.in-august strong")) == ["A brick", "No holes at all", "Salty"]
  crust: List<Text> = [
    "Thin and deep brown",
    "The lid kept it supple at first, and then the heat browned it.",
  ]
  taste: List<Text> = ["Salty", "The salt drowns the wheat."]
  expect said_of(tab, "crust") == crust + crust and said_of(tab, "taste") == taste + taste
}

test "scalded yeast isn't said to have had little to hold it back" {
  tab = open_tab("/")
  tab.type("Water’s warmth in step 1", "water hot from the kettle")
  bake_through(tab)
  taste: List<Text> = ["Short of salt", "It tastes of cardboard."]
  expect said_of(tab, "taste") == taste + taste
}

test "yeast that was mostly scalded isn't said to have hurried rises that stalled" {
  tab = open_with(with_mix_after(her_way_with(500, 360, 10, 7), 2, Portion { yeast: 1 }))
  tab.type("Water’s warmth in step 1", "water hot from the kettle")
  bake_through(tab)
  expect tab.count(css(".in-january .stall")) == 2
  taste: List<Text> = ["Tastes of yeast", "So much yeast leaves a smell of beer."]
  expect said_of(tab, "taste") == taste + taste
}

test "water from the kettle doesn't harm the yeast on a later card" {
  scalding = her_way_with(500, 360, 10, 0, warmth: :kettle)
  tab = open_with(with_mix_after(scalding, 2, Portion { yeast: 4 }))
  bake_through(tab)
  expect tab.texts(css(".score")) == ["Her loaf, in 8 h 31 min", "Her loaf, in 5 h 12 min"]
  expect tab.is_visible("“There you are,” he says.")
}
