// What Len remembers, what he says of each loaf, and why it came out that way.
import ./faults { Aspect, Fault }
import ./omissions { omission_behind }
import ./trial { Criticism, Trial }
import ./what_happened {
  Mixing, began_under_a_lid, had_ever_risen, has_a_stalled_rise, has_risen, has_too_much_live_yeast,
  left_unmixed, mixing_behind, passed_its_peak, ripened_by_yeast, rises,
  would_rest_longer_with_less_yeast,
}

pub table title(aspect: Aspect) -> Str {
  :shape => "Shape"
  :holes => "Holes"
  :crumb => "Crumb"
  :crust => "Crust"
  :taste => "Taste"
}

pub table recollection(aspect: Aspect) -> Str {
  :shape => "It sat up round, like a cat asleep. It lasted us from Saturday to Tuesday."
  :holes => "Holes like peas and pearl barley. Light, but it never lost the marmalade."
  :crumb => "Moist, with a bit of pull. You could press it and it came back."
  :crust => "Brown as a conker, and thin. It crackled to itself on the rack."
  :taste => "Nutty, properly salted, and only just thinking of turning sour."
}

// Returns a headline, and then the explanation.
pub fn finding(trial: Trial, aspect: Aspect) -> (Text, Text) {
  if trial.criticism_of(aspect) is some(it) { return (complaint(it.fault).0, explain(it, trial)) }
  (praise(aspect).0, explain_praise(aspect, trial))
}

fn explain_praise(aspect: Aspect, trial: Trial) -> Text {
  loaf = trial.loaf()
  match aspect {
    :shape if Fault.weak.is_in(loaf) =>
      "It had a tight skin, though such weak dough can’t make the most of one."
    :crust if has_risen(loaf) and loaf.steam_grams() > 0 =>
      "Steam kept it supple while it rose, and then the heat browned it."
    :taste if not rises(trial).is_empty() and not Fault.bland.is_in(ripened_by_yeast(trial)) =>
      "A little yeast had long enough to make flavour as well as gas."
    else => praise(aspect).1
  }
}

fn explain(criticism: Criticism, trial: Trial) -> Text {
  reason = explain_card(criticism, trial)
  missing = omission_behind(criticism.fault, trial.stages.map(it => it.card)) else return reason
  "{reason} The recipe has no {missing.kind.label}{missing.whereabouts}."
}

// Some faults come about in several ways, and the explanation has to suit the card that's named.
fn explain_card(criticism: Criticism, trial: Trial) -> Text {
  stage = trial.stages[criticism.at]
  match (criticism.fault, stage.card.work) {
    (:weak, :mix(_, _)) =>
      "The walls between the bubbles were weak. {explain_mixing(mixing_behind(criticism, trial))}"
    (:weak, :rest(_)) =>
      "The walls between the bubbles were weak. Dough loses strength all the while that it rests."
    (:squat | :dense, :mix(_, _) | :fold | :shape) =>
      "Handling knocked air out of it, and it didn’t rise enough again before the oven."
    (:squat | :dense, :rest(_)) if passed_its_peak(stage, trial.kitchen) =>
      "It was left past its peak, when gas leaks out faster than the yeast can make it."
    (:bland, :bake(_, _)) => "Flavour takes time, and it went into the oven without any."
    else => explain_loaf(criticism.fault, trial)
  }
}

// The rest have to suit what the dough went through, whichever card is named.
fn explain_loaf(fault: Fault, trial: Trial) -> Text {
  match fault {
    :sprawling if has_risen(trial.loaf()) =>
      "Without a freshly tightened skin, dough spreads as it rises."
    :squat if had_ever_risen(trial) => "It had hardly risen again when it went into the oven."
    :streaky if not left_unmixed(trial).has(:flour) => {
      late = left_unmixed(trial).map(it => it.name).join(" and ")
      "The mixing stopped before the last of the {late} was worked in."
    }
    :leathery if began_under_a_lid(trial) =>
      "The lid came off before the crust had formed, and without steam it dried hard."
    :unsalted if not has_a_stalled_rise(trial) and rises(trial).any(dough => fault.is_in(dough)) =>
      "It tastes of cardboard, and the yeast had little to hold it back."
    :salty if rises(trial).any(dough => fault.is_in(dough)) =>
      "The salt drowns the wheat, and it slowed the yeast as well."
    :beery if not has_a_stalled_rise(trial) and rises(trial).any(has_too_much_live_yeast) =>
      "So much yeast hurries the rise, and leaves a smell of beer."
    :sour if fault.is_in(ripened_by_yeast(trial)) =>
      "It fermented for so long that the acid took over."
    :bland if would_rest_longer_with_less_yeast(trial) =>
      "Flavour takes time. A longer rest gives it that, and so does less yeast."
    else => complaint(fault).1
  }
}

table explain_mixing(mixing: Mixing) -> Str {
  :stopped_short => "The mixing stopped before it had built the strength that it could."
  :thinned_it    => "Flour that goes in late thins out the dough’s strength."
  :did_its_best  => "Mixing had done all that it could for them."
}

// In this table and the next, an explanation is for the loaves that have no other above.
table praise(aspect: Aspect) -> (Str, Str) {
  :shape => ("Tall and round", "A tight skin sent the rise upward instead of outward.")
  :holes => ("Open and even", "Strong dough held its bubbles, and the oven caught them near their best.")
  :crumb => ("Moist and well set", "It cooked right through, and had time to set before the knife.")
  :crust => ("Thin and deep brown", "The lid kept it supple at first, and then the heat browned it.")
  :taste => ("Nutty and rounded", "The dough rested for long enough to make flavour.")
}

pub table complaint(fault: Fault) -> (Str, Str) {
  :small     => ("Too small", "It would be gone by Sunday. She used more flour than this.")
  :huge      => ("Too big", "They’d never have finished it. She used less flour than this.")
  :brick     => ("A brick", "With no live yeast, it came out the size that it went in.")
  :sunken    => ("Sunken", "It rose further than its strength could bear, and fell in.")
  :slack     => ("A puddle", "Dough this wet runs outward, however well it’s shaped.")
  :sprawling => ("Sprawling", "Without a freshly tightened skin, dough spreads.")
  :squat     => ("Squat", "It had hardly risen when it went into the oven.")
  :lifeless  => ("No holes at all", "Nothing was alive to make gas. The yeast was left out, or scalded.")
  :ragged    => ("Ragged", "The bubbles stretched until their walls tore, and the gas got out.")
  :stiff     => ("Tight little holes", "There was too little water for the bubbles to stretch.")
  :weak      => ("Crumbly, like cake", "The walls between the bubbles were weak. Wet dough gets its strength from folding.")
  :dense     => ("Close and heavy", "The bubbles hadn’t filled up when the oven set them.")
  :cavernous => ("Caverns", "It rose so far that the bubbles ran together. There goes the marmalade.")
  :streaky   => ("Streaks of flour", "The mixing stopped while there were still dry pockets.")
  :gummy     => ("Raw in the middle", "The heat hadn’t got through. Under a lid, it can bake for longer without burning.")
  :dry       => ("Dry", "Too much of its water left as steam during a long bake.")
  :tough     => ("Rubbery", "It was worked until it had more strength than it needed.")
  :smeared   => ("Smeared by the knife", "It was cut hot, before the crumb had set. A loaf needs time to cool.")
  :burnt     => ("Burnt", "The crust went past brown, and turned bitter.")
  :pale      => ("Too pale", "It needed more heat or more time, out in the open oven.")
  :leathery  => ("Thick and dull", "With no steam around it at the start, the crust dried hard.")
  :unsalted  => ("Short of salt", "It tastes of cardboard.")
  :salty     => ("Salty", "The salt drowns the wheat.")
  :pasty     => ("Flour paste", "Most of bread’s flavour is made by living yeast, and this had none.")
  :beery     => ("Tastes of yeast", "So much yeast leaves a smell of beer.")
  :sour      => ("Sour", "It rested for so long that the acid took over.")
  :bland     => ("Bland", "Flavour takes time. A longer rest gives it that.")
}
