import ./helpers {
  baked_on, flour_in_two_lots, her_way_but, her_way_with, her_way_without, kneaded_on,
  kneaded_twice, moved, short_mix_with, tried, with_card_after, with_mix_after,
}
import ./recipe { Ending, Work, first_guess, her_way, numbered }
import ./weights { Portion }

// The step that Len names, counting from 1, provided that this fault is one that he mentions.
fn blamed(fault: Fault, cards: [Card], kitchen: Kitchen = :august) -> Int? {
  criticism = try tried(cards, kitchen).criticism_of(fault.aspect)
  if criticism.fault == fault { criticism.at + 1 } else { none }
}

test "her way makes her loaf in every kitchen, and Len's first guess in none" {
  kitchen = each(Kitchen.all)
  expect tried(her_way, kitchen).criticisms == [] and tried(her_way, kitchen).is_her_loaf()
  expect not tried(first_guess, kitchen).is_her_loaf()
}

test "the times that suit one season spoil the loaf in the other" {
  (timed_in, other) = each((Kitchen.january, Kitchen.august), (Kitchen.august, Kitchen.january))
  cards =
    follow(her_way, timed_in).map(stage => Card { ..stage.card, ending: :clock(stage.minutes) })
  expect tried(cards, timed_in).is_her_loaf() and not tried(cards, other).is_her_loaf()
}

test "a wrong weight is put down to the Mix card" {
  expect blamed(:small, her_way_with(250, 180, 5, 2)) == 1
  expect blamed(:huge, her_way_with(1000, 720, 20, 8)) == 1
  expect blamed(:slack, her_way_with(500, 420, 10, 4)) == 1
  expect blamed(:stiff, her_way_with(500, 300, 10, 4)) == 1
  expect blamed(:unsalted, her_way_with(500, 360, 0, 4)) == 1
  expect blamed(:salty, her_way_with(500, 360, 15, 4)) == 1
  expect blamed(:beery, her_way_with(500, 360, 10, 7)) == 1
  expect blamed(:lifeless, her_way_with(500, 360, 10, 0)) == 1
  expect blamed(:lifeless, her_way_with(500, 360, 10, 4, warmth: :kettle)) == 1
}

test "a loaf with dead yeast isn't praised for its rise or its flavor" {
  expect blamed(each(Fault.brick, Fault.pasty), her_way_with(500, 360, 10, 4, warmth: :kettle)) == 1
}

test "when one step of her recipe is spoiled, that's the step that is blamed" {
  expect blamed(:streaky, her_way_but(1, :clock(2))) == 1
  expect blamed(:weak, her_way_but(3, :clock(1))) == 3
  expect blamed(:sunken, her_way_but(4, :clock(240))) == 4
  expect blamed(:ragged, her_way_but(6, :clock(240))) == 6
  expect blamed(:sour, her_way_but(4, :clock(720)), :january) == 4
  expect blamed(:sprawling, her_way_but(5, :clock(1))) == 5
  expect blamed(:squat, her_way_but(6, :clock(10))) == 6
  expect blamed(:dense, her_way_but(6, :clock(10))) == 6
  expect blamed(:bland, her_way_but(6, :clock(5))) == 6
  expect blamed(:cavernous, her_way_but(6, :clock(100))) == 6
  expect blamed(:leathery, with_card_after(her_way_without(7), 6, :bake(230, false), :clock(25)))
    == 7
  expect blamed(:dry, her_way_but(7, :clock(90))) == 7
  expect blamed(:pale, her_way_but(8, :sign(:golden))) == 8
  expect blamed(:gummy, her_way_but(8, :clock(2))) == 8
  expect blamed(:burnt, her_way_but(8, :clock(35))) == 8
  expect blamed(:smeared, her_way_but(9, :clock(10))) == 9
}

test "when one of her cards is left out, the others are ranked as in any recipe" {
  expect blamed(:weak, her_way_without(3)) == 1
  expect blamed(:sprawling, her_way_without(5)) == 6
  expect blamed(:dense, her_way_without(6)) == 5
  expect blamed(:smeared, her_way_without(9)) == 8
}

test "a missing kind of step doesn't let off the card that took most away" {
  unfolded = her_way_but(1, :clock(20)).filter(card => card.work is not :fold)
  expect blamed(:weak, unfolded) == 3
  expect blamed(:smeared, with_card_after(her_way_without(9), 8, :bake(230, false), :sign(:golden)))
    == 8
}

test "where no card stopped short or took any away, the last that had the job is named" {
  expect blamed(:weak, kneaded_on[..2] + her_way[6..]) == 2
}

test "with no Rest to cool in, the Bake that made the loaf hot is named, and not one of 0 min" {
  kitchen = each(Kitchen.january, Kitchen.august)
  expect tried(baked_on, kitchen).stages[8].minutes == 0
  expect blamed(:smeared, baked_on, kitchen) == 8
}

test "with no Fold, the rise that took most strength is named, and not a Mix of 0 min" {
  (kitchen, left) = each((Kitchen.january, 43), (Kitchen.august, 44))
  stages = tried(kneaded_on, kitchen).stages
  expect stages[1].minutes == 0
  expect stages[3].before.strength / 1000 == 46 and stages[3].after.strength / 1000 == left
  expect blamed(:weak, kneaded_on, kitchen) == 4
}

test "with no Fold, a 20 min Rest isn't named for tipping the dough under" {
  expect blamed(:weak, kneaded_twice, each(Kitchen.january, Kitchen.august)) == 5
}

test "a step that stopped short is named, though it was a rest that tipped the loaf under" {
  expect blamed(:weak, her_way_but(1, :clock(5)), each(Kitchen.january, Kitchen.august)) == 1
  expect blamed(:weak, her_way_but(3, :clock(2)), :january) == 3
}

test "a short Mix is named and not the 20 min Rest after it, however little the Mix left undone" {
  // So wet a dough can only be kneaded to 25.25, and five minutes take it to 25.
  wet: (Work, Ending) =
    (:mix(Portion { flour: 600, water: 519, salt: 10, yeast: 1 }, :warm), :clock(5))
  rests = List.filled(10, (Work.rest(:counter), Ending.clock(20)))
  often_rested =
    numbered([wet] + rests + [(:fold, :sign(:resists)), (:bake(230, true), :clock(25))])
  expect blamed(:weak, often_rested) == 1
  expect blamed(:weak, flour_in_two_lots(345)) == 1
}

test "late flour is named, and not a Rest whose loss was made good by kneading it in" {
  var cards = flour_in_two_lots(335)
  cards[1].ending = :clock(each(20, 30))
  var fully_mixed = copy cards
  fully_mixed[0].ending = :clock(20)
  for other in [cards, fully_mixed, cards.filter(card => card.work is not :rest(_))] {
    expect tried(other, :august).loaf().strength == 47_000
  }

  expect blamed(:weak, cards) == 4
}

test "late flour is named, and not a Fold after it that took no time" {
  cards = with_card_after(flour_in_two_lots(335), 4, :fold, :sign(:resists))
    .filter(card => card.work is not :rest(_))
  expect tried(cards, :august).stages[3].minutes == 0 and blamed(:weak, cards) == 3
}

test "a card isn't named for taking what a later one would have taken anyway" {
  expect blamed(:dense, with_mix_after(her_way_without(6), 5, Portion {})) == 6

  // The second Shape starts the skin afresh, so it doesn't matter that a Fold undid the first.
  var reshaped = with_card_after(her_way, 5, :fold, :clock(1))
  reshaped = with_card_after(reshaped, 6, :shape, :clock(2))
  expect blamed(:sprawling, with_mix_after(reshaped, 7, Portion {})) == 8
}

test "a short step isn't named if the next one finished its job" {
  var cards = short_mix_with([(:fold, :sign(:resists))])
  cards[2].ending = :clock(1)
  expect blamed(:weak, cards) == 1
}

test "of two steps that stopped short, the later is named" {
  var cards = short_mix_with([])
  cards[2].ending = :clock(2)
  expect blamed(:weak, cards) == 3
}

test "a rest is named if it took away more than any step could have added" {
  expect blamed(:weak, moved(her_way, 4, :fridge), :january) == 4
}

test "a step that spoils a dough that had enough is named" {
  expect blamed(:dense, with_card_after(her_way, 6, :shape, :clock(1))) == 7
  expect blamed(:smeared, with_card_after(her_way, 9, :bake(230, false), :clock(5))) == 10
  expect blamed(:stiff, with_mix_after(her_way, 1, Portion { flour: 100 })) == 2
}

test "a short step isn't named if a later one would have wiped out its best" {
  expect blamed(:sprawling, with_card_after(her_way_but(5, :clock(2)), 5, :fold, :clock(1))) == 6
}

test "a Mix card that weighs out all that the scale takes isn't named for too little" {
  var cards = her_way_with(1000, 10, 10, 4)
  cards = with_card_after(cards, 1, :mix(Portion { flour: 1000, water: 1000 }, :warm), :clock(5))
  expect blamed(:stiff, cards) == 1
  cards[1].work = :mix(Portion { flour: 1000, water: 999 }, :warm)
  expect blamed(:stiff, cards) == 2
}

test "a rest that's still rising isn't named if none of its endings would do better" {
  var cards = her_way_but(4, :clock(1440))
  cards[0].ending = :clock(10)
  cards[5].ending = :clock(480)
  expect tried(cards, :january).criticisms.has(Criticism { fault: :dense, at: 3 })
}

test "a Bake stopped short even if only a sign after its longest time would do better" {
  // So large a loaf takes over 75 min in a low oven just to get as hot as it was before.
  cards = numbered([
    (:mix(Portion { flour: 1000, water: 1000, salt: 10, yeast: 4 }, :warm), :clock(10)),
    (:bake(230, true), :clock(50)),
    (:rest(:fridge), :clock(480)),
    (:bake(150, true), :clock(75)),
  ])
  expect blamed(:gummy, cards, :cottage) == 4
  var baked_through = copy cards
  baked_through[3].ending = :sign(:hollow)
  expect not Fault.gummy.is_in(tried(baked_through, :cottage).loaf())
}

test "folding again and again makes a tough loaf, and the first needless fold is blamed" {
  cards = her_way[..3] + her_way[1..3] + her_way[1..3] + her_way[1..]
  expect blamed(:tough, cards) == 5
}

test "a second Mix card answers for its own ingredients, and not for the first's" {
  var cards = her_way_with(500, 300, 0, 4)
  cards.insert(2, Card { id: 10, work: :mix(Portion { salt: 20 }, :tap), ending: :sign(:smooth) })
  expect blamed(:stiff, cards) == 1 and blamed(:salty, cards) == 3
}

test "a faultless loaf isn't hers if a sign never came" {
  trial = tried(her_way_but(1, :sign(:windowpane)), :august)
  expect trial.criticisms == [] and not trial.is_her_loaf()
}

test "whatever comes between her mixing and her baking, the loaf is judged" (
  middle: List<Card>,
  kitchen: Kitchen,
) {
  cards = her_way[..1] + middle.filter(card => card.work is not :bake(_, _)) + her_way[6..]
  trial = tried(cards, kitchen)
  expect trial.criticisms.map(it => it.fault) == Fault.all.filter(it => it.is_in(trial.loaf()))
}
