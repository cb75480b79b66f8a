import random
import ./drawn_recipes { roundabout }
import ./faults { Aspect }
import ./kitchens { Kitchen }
import ./recipe { her_way }
import ./remarks { explanation, headline }
import ./sheet { kind_of }
import ./trial { try_out }

// What the owner has asked Len to say of a missing step, under this headline.
fn plainly_missing(heading: Str, cards: [Card]) -> Text? {
  names = cards.map(card => kind_of(card.work).name).join(" ")
  (unbaked, some(baked)) = names.cut_text("bake") else panic("it was baked")
  match heading {
    "Crumbly, like cake" if not names.contains("fold") => "Fold."
    "Sprawling" if not names.contains("shape") => "Shape."
    "Squat" | "Close and heavy" | "Bland" if not unbaked.contains("rest") =>
      "Rest before the first Bake."
    "Smeared by the knife" if not baked.contains("rest") => "Rest after the first Bake."
    else => none
  }
}

fn expect_true_omissions(cards: [Card], kitchen: Kitchen) {
  trial = try_out(cards, kitchen) else return
  for aspect in Aspect.all {
    said = explanation(trial, aspect)
    expect said.cut_text(" The recipe has no ").1 == plainly_missing(headline(trial, aspect), cards)
  }
}

test "whichever of her cards are left out, Len says that a step is missing just when it is" {
  // There's a Rest between the Bakes too, which counts though the loaf is cut hot.
  optional = her_way[1..7] + [her_way[1]] + her_way[7..]
  for chosen in 0..(1 << optional.size) {
    var cards: List<Card> = [her_way[0]]
    for at, card in optional {
      if (chosen >> at) % 2 == 1 { cards.push(card) }
    }

    expect_true_omissions(cards, :august)
  }
}

test "on drawn recipes, Len says that a step is missing just when it is" (
  seed: u32,
  kitchen: Kitchen,
) {
  var rng = random.new(seed)
  for _ in 0..3 { expect_true_omissions(roundabout(edit rng), kitchen) }
}
