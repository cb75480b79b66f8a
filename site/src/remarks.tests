// Single examples of what Len says. remarks_borne_out.tests and remarks_replayed.tests hold all of
// his explanations to the truth, on many recipes.
import ./helpers {
  flour_in_two_lots, her_way_but, her_way_with, kneaded_on, mix_card, short_mix_with, timed, tried,
  with_mix_after,
}
import ./measurements { evidence }
import ./recipe { Card, Minutes, first_guess, her_way }
import ./weights { Portion }

// The headline and the explanation, in January.
fn said_of(aspect: Aspect, cards: [Card]) -> Text {
  trial = tried(cards, :january)
  "{headline(trial, aspect)}. {explanation(trial, aspect)}"
}

// What Len says of the holes in January: the explanation, and then what the named step did.
fn said_of_holes(cards: [Card]) -> Text {
  trial = tried(cards, :january)
  it = trial.criticism_of(:holes) else panic("these cards spoil the holes")
  "{explanation(trial, :holes)} Step {it.at + 1} {evidence(it.fault, trial.stages[it.at])}"
}

// Shape.

test "a weak loaf that's drawn flat isn't said to have risen upward instead of outward" {
  rise = Card { ..her_way[5], ending: :sign(:half_risen) }
  expect said_of(:shape, short_mix_with([])[..1] + [her_way[4], rise] + her_way[6..])
    == "Tall and round. It had a tight skin, though such weak dough can’t make the most of one."
}

test "a squat loaf that once doubled isn't said to have hardly risen at all" {
  expect said_of(:shape, her_way_but(6, :clock(10)))
    == "Squat. It had hardly risen again when it went into the oven."
}

test "a sprawling loaf that never rose isn't said to have spread as it did" {
  expect said_of(:shape, her_way[..1] + her_way[6..])
    == "Sprawling. Without a freshly tightened skin, dough spreads. The recipe has no Shape."
}

// Holes.

test "a weak loaf is explained by what the named card did" {
  var chilled = her_way
  chilled[3].work = :rest(:fridge)
  var floured_late = her_way[..3] + [mix_card(Portion { flour: 100 })] + her_way[3..]
  floured_late[0].work = :mix(Portion { flour: 400, water: 360, salt: 10, yeast: 4 }, :warm)
  (cards, words) = each(
    (
      short_mix_with([]),
      "The mixing stopped before it had built the strength that it could. Step 1 left its strength at 20.",
    ),
    (
      her_way_but(3, :clock(1)),
      "Wet dough gets its strength from folding. Step 3 left its strength at 49.",
    ),
    (
      first_guess,
      "The mixing stopped before it had built the strength that it could. The recipe has no Fold. Step 1 left its strength at 50.",
    ),
    (
      kneaded_on[..1] + her_way[6..],
      "Mixing had done all that it could for them. The recipe has no Fold. Step 1 left its strength at 47.",
    ),
    (
      kneaded_on[..2] + her_way[6..],
      "Mixing had done all that it could for them. The recipe has no Fold. Step 2 left its strength at 47.",
    ),
    (
      chilled,
      "Dough loses strength all the while that it rests. Step 4 took its strength from 65 down to 53.",
    ),
    (
      floured_late,
      "Flour that goes in late thins out the dough’s strength. Step 4 left its strength at 47.",
    ),
  )
  expect said_of_holes(cards) == "The walls between the bubbles were weak. {words}"
}

test "a Mix that kneaded its late flour fully isn't said to have stopped short" {
  expect said_of_holes(flour_in_two_lots(335))
    == "The walls between the bubbles were weak. Flour that goes in late thins out the dough’s strength. Step 4 left its strength at 47."
}

test "late flour isn't given as the reason if there was no Fold to undo, and it was kneaded in" {
  expect said_of_holes(flour_in_two_lots(335).filter(card => card.work is not :fold | :rest(_)))
    == "The walls between the bubbles were weak. Mixing had done all that it could for them. The recipe has no Fold. Step 2 left its strength at 47."
}

test "a heavy loaf is explained by a short rise, or by the handling that knocked it back" {
  knocked = "Handling knocked air out of it, and it didn’t rise enough again before the oven."
  expect said_of_holes(her_way_but(6, :sign(:half_risen)))
    == "The bubbles hadn’t filled up when the oven set them. Step 6 left its size at 1.5×."
  expect said_of_holes(her_way[..5] + her_way[6..])
    == "{knocked} Step 5 took its size from 2.0× down to 1.3×."

  barely_risen = [her_way[0], her_way[2], Card { ..her_way[1], ending: :clock(10) }]
  expect said_of_holes(barely_risen + [mix_card(Portion {})] + her_way[6..])
    == "{knocked} Step 4 took a little off its size, leaving it at 1.0×."
}

test "a Rest that went on past its peak isn't explained as one that was too short" {
  var cards = her_way[..4] + her_way[2..4] + her_way[6..]
  (cards[3].ending, cards[5].ending) = (:clock(1440), :clock(1440))
  cards[0].work = :mix(Portion { flour: 500, water: 360, salt: 10, yeast: 1 }, :warm)
  expect said_of_holes(cards)
    == "It was left past its peak, when gas leaks out faster than the yeast can make it. Step 6 left its size at 1.4×."
}

// Crumb and crust.

test "flour that was mixed in isn't said to be in dry pockets" {
  late = timed(with_mix_after(her_way, 2, Portion { water: 10, salt: 1 }), [(3, 3)])
  expect said_of(:crumb, late)
    == "Streaks of flour. The mixing stopped before the last of the water and salt was worked in."
}

test "a lid that came off too soon isn't said to have been missing at the start" {
  expect said_of(:crust, her_way_but(7, :clock(10)))
    == "Thick and dull. The lid came off before the crust had formed, and without steam it dried hard."
}

// Taste.

test "yeast that went in after the last rise gets no credit, and no blame, for the flavour" {
  (minutes, words) = each<(Minutes, Text)>(
    (300, "Nutty and rounded. The dough rested for long enough to make flavour."),
    (1440, "Sour. It rested for so long that the acid took over."),
  )
  unleavened = timed(her_way_with(500, 360, 10, 0)[..5], [(4, minutes)])
  cards = with_mix_after(unleavened, 4, Portion { yeast: 4 }) + her_way[6..]
  expect said_of(:taste, cards) == words
}

test "salt that went in after the last rise isn't said to have slowed the yeast" {
  expect said_of(:taste, with_mix_after(her_way, 6, Portion { salt: 10 }))
    == "Salty. The salt drowns the wheat."
}

test "a gram of yeast on each of two cards is more than 1 g" {
  warm_rise = Card { ..her_way[3], work: :rest(:cupboard), ending: :sign(:half_risen) }
  cards = her_way_with(500, 360, 10, 1)[..1] + [mix_card(Portion { yeast: 1 }), warm_rise]
  trial = tried(cards + her_way[6..], :august)
  expect explanation(trial, :taste).ends_with("and so does less yeast.")
}

test "where the yeast did its work, Len says what it did" {
  expect said_of(:crust, her_way).contains("Steam kept it supple while it rose")
  expect said_of(:taste, her_way).contains("A little yeast had long enough")
  expect said_of(:taste, first_guess).contains("the yeast had little to hold it back")
  expect said_of(:taste, her_way_with(500, 360, 20, 4)).contains("it slowed the yeast as well")
  expect said_of(:taste, her_way_with(500, 360, 10, 7)).contains("hurries the rise")
}
