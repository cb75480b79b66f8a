import ./drawn_recipes { many_trials }
import ./helpers { tried }
import ./recipe { Card, her_way }
import ./stages { follow }
import ./trial { Criticism }
import ./weights { Ingredient }

test "a second Bake isn't credited with the heat that the middle only had in the first" {
  cards = her_way[..7] + [her_way[8], Card { ..her_way[7], ending: :clock(5) }]
  trial = tried(cards, :january)
  expect trial.criticism_of(:crumb) == Criticism { fault: :gummy, at: 8 }
  expect trial.loaf().warmth / degree == 45
  expect evidence(:gummy, trial.stages[8]) == "got the middle no hotter than 45 °C."
}

test "a step's numbers are rounded up for Rubbery and Sour, and down for the other faults" {
  stage = follow(her_way, :january)[3]
  low = Dough { ..stage.after, strength: 70_001, ripeness: 24_001 }
  high = Dough { ..stage.after, strength: 84_001, ripeness: 91_000 }
  (rose, fell) =
    (Stage { ..stage, before: low, after: high }, Stage { ..stage, before: high, after: low })
  expect evidence(:tough, rose) == "took its strength from 71 to 85."
  expect evidence(:sour, rose) == "took its ripeness from 25 to 91."
  expect evidence(:weak, fell) == "took its strength from 84 down to 70."
  expect evidence(:bland, fell) == "left its ripeness at 24."
  expect evidence(each(Fault.sunken, Fault.ragged), fell) == "took its strength from 84 to 70."
}

// How much a dough has of what this fault is too much of. Tearing is told by the strength left.
fn amount_in(dough: Dough, fault: Fault) -> Text? {
  of_flour = Ingredient.all.map(it => "{bakers_percent(dough.bowl.per_kilo(it))} of the flour")
  match fault {
    :huge => "{dough.bowl.flour} g"
    :slack => of_flour[1]
    :salty => of_flour[2]
    :beery => of_flour[3]
    :sunken | :ragged => "{dough.strength / 1000}"
    :cavernous => times_its_size(dough.air)
    :dry => "{dough.steam_grams()} g"
    :tough => "{dough.strength.ceil_div(1000)}"
    :sour => "{dough.ripeness.ceil_div(1000)}"
    :burnt => "{dough.color / 1000}%"
    :leathery => "{dough.unsteamed_minutes} min"
    else => none
  }
}

test "whatever a loaf has too much of, Len gives the loaf's own amount, and not hers" {
  set_time_limit(120s)
  var tipped_over = Set<Fault>()
  for trial in many_trials() {
    for Criticism { fault, at } in trial.criticisms {
      (stage, loaf) = (trial.stages[at], trial.loaf())
      added = finished_amount(fault, stage, loaf)
      if fault.limit is :at_least(_) {
        expect (added is not none) == (fault is :weak | :bland)
        continue
      }

      amount = amount_in(loaf, fault) else panic("every excess has an amount")
      is_the_steps = evidence(fault, stage).ends_with(" {amount}.")
      if not is_the_steps { tipped_over.add(fault) }
      if fault is :tough | :sour {
        expect added is some(words) and words.contains(" is {amount}, and hers was ")
      } else if is_the_steps {
        expect added is none
      } else {
        expect added is some(words) and words.ends_with(" is {amount}.")
        expect added is some(words) and not words.contains("hers")
      }
    }
  }

  expect Fault.all.filter(it => it.limit is :at_most(_) and not tipped_over.has(it)) == []
}
