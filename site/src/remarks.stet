// What Len remembers, what he says of each loaf, and why it came out that way.
import ./faults { Aspect, Fault }
import ./omissions { omission_behind }
import ./trial { Criticism, Trial }
import ./what_happened {
  began_under_a_lid, had_ever_risen, has_a_stalled_rise, has_risen, has_too_much_live_yeast,
  left_unmixed, mixing_behind, passed_its_peak, ripened_by_yeast, rises,
  would_rest_longer_with_less_yeast,
}

pub table title(aspect: Aspect) -> Str {
  :shape => "Shape"
  :holes => "Holes"
  :crumb => "Crumb"
  :crust => "Crust"
  :taste => "Taste"
}

pub table recollection(aspect: Aspect) -> Str {
  :shape => "It sat up round, like a cat asleep. It lasted us from Saturday to Tuesday."
  :holes => "Holes like peas and pearl barley. Light, but it never lost the marmalade."
  :crumb => "Moist, with a bit of pull. You could press it and it came back."
  :crust => "Brown as a conker, and thin. It crackled to itself on the rack."
  :taste => "Nutty, properly salted, and only just thinking of turning sour."
}

pub fn headline(trial: Trial, aspect: Aspect) -> Str {
  if trial.criticism_of(aspect) is some(it) {
    fault_headline(it.fault)
  } else {
    praise_headline(aspect)
  }
}

// A headline goes by the fault alone, but the explanation under it has to be true of this loaf.
pub fn explanation(trial: Trial, aspect: Aspect) -> Text {
  criticism = trial.criticism_of(aspect) else return explain_praise(aspect, trial)
  reason = explain_fault(criticism, trial)
  missing = omission_behind(criticism.fault, trial.stages.map(it => it.card)) else return reason
  "{reason} The recipe has no {missing.kind.label}{missing.whereabouts}."
}

table praise_headline(aspect: Aspect) -> Str {
  :shape => "Tall and round"
  :holes => "Open and even"
  :crumb => "Moist and well set"
  :crust => "Thin and deep brown"
  :taste => "Nutty and rounded"
}

fn explain_praise(aspect: Aspect, trial: Trial) -> Text {
  loaf = trial.loaf()
  match aspect {
    :shape if Fault.weak.is_in(loaf) =>
      "It had a tight skin, though such weak dough can’t make the most of one."
    :shape => "A tight skin sent the rise upward instead of outward."
    :holes => "Strong dough held its bubbles, and the oven caught them near their best."
    :crumb => "It cooked right through, and had time to set before the knife."
    :crust if has_risen(loaf) and loaf.steam_grams() > 0 =>
      "Steam kept it supple while it rose, and then the heat browned it."
    :crust => "The lid kept it supple at first, and then the heat browned it."
    :taste if not rises(trial).is_empty() and not Fault.bland.is_in(ripened_by_yeast(trial)) =>
      "A little yeast had long enough to make flavour as well as gas."
    :taste => "The dough rested for long enough to make flavour."
  }
}

pub table fault_headline(fault: Fault) -> Str {
  :small     => "Too small"
  :huge      => "Too big"
  :brick     => "A brick"
  :sunken    => "Sunken"
  :slack     => "A puddle"
  :sprawling => "Sprawling"
  :squat     => "Squat"
  :lifeless  => "No holes at all"
  :ragged    => "Ragged"
  :stiff     => "Tight little holes"
  :weak      => "Crumbly, like cake"
  :dense     => "Close and heavy"
  :cavernous => "Caverns"
  :streaky   => "Streaks of flour"
  :gummy     => "Raw in the middle"
  :dry       => "Dry"
  :tough     => "Rubbery"
  :smeared   => "Smeared by the knife"
  :burnt     => "Burnt"
  :pale      => "Too pale"
  :leathery  => "Thick and dull"
  :unsalted  => "Short of salt"
  :salty     => "Salty"
  :pasty     => "Flour paste"
  :beery     => "Tastes of yeast"
  :sour      => "Sour"
  :bland     => "Bland"
}

// All that Len can say of a fault is together here, and he says the first that fits.
fn explain_fault(criticism: Criticism, trial: Trial) -> Text {
  fault = criticism.fault
  named = trial.stages[criticism.at]
  match fault {
    // Shape, and the holes of a loaf that's short of air.
    :small => "It would be gone by Sunday. She used more flour than this."
    :huge => "They’d never have finished it. She used less flour than this."
    :brick => "With no live yeast, it came out the size that it went in."
    :sunken => "It rose further than its strength could bear, and fell in."
    :slack => "Dough this wet runs outward, however well it’s shaped."
    :sprawling if has_risen(trial.loaf()) =>
      "Without a freshly tightened skin, dough spreads as it rises."
    :sprawling => "Without a freshly tightened skin, dough spreads."
    :squat | :dense if named.card.work is :mix(_, _) | :fold | :shape =>
      "Handling knocked air out of it, and it didn’t rise enough again before the oven."
    :squat | :dense if named.card.work is :rest(_) and passed_its_peak(named, trial.kitchen) =>
      "It was left past its peak, when gas leaks out faster than the yeast can make it."
    :squat if had_ever_risen(trial) => "It had hardly risen again when it went into the oven."
    :squat => "It had hardly risen when it went into the oven."
    :dense => "The bubbles hadn’t filled up when the oven set them."

    // Holes.
    :lifeless => "Nothing was alive to make gas. The yeast was left out, or scalded."
    :ragged => "The bubbles stretched until their walls tore, and the gas got out."
    :stiff => "There was too little water for the bubbles to stretch."
    :weak => "The walls between the bubbles were weak. " + match named.card.work {
      :mix(_, _) => match mixing_behind(criticism, trial) {
        :stopped_short => "The mixing stopped before it had built the strength that it could."
        :thinned_it => "Flour that goes in late thins out the dough’s strength."
        :did_its_best => "Mixing had done all that it could for them."
      }
      :rest(_) => "Dough loses strength all the while that it rests."
      else => "Wet dough gets its strength from folding."
    }
    :cavernous => "It rose so far that the bubbles ran together. There goes the marmalade."

    // Crumb.
    :streaky if not left_unmixed(trial).has(:flour) => {
      late = left_unmixed(trial).map(it => it.name).join(" and ")
      "The mixing stopped before the last of the {late} was worked in."
    }
    :streaky => "The mixing stopped while there were still dry pockets."
    :gummy => "The heat hadn’t got through. Under a lid, it can bake for longer without burning."
    :dry => "Too much of its water left as steam during a long bake."
    :tough => "It was worked until it had more strength than it needed."
    :smeared => "It was cut hot, before the crumb had set. A loaf needs time to cool."

    // Crust.
    :burnt => "The crust went past brown, and turned bitter."
    :pale => "It needed more heat or more time, out in the open oven."
    :leathery if began_under_a_lid(trial) =>
      "The lid came off before the crust had formed, and without steam it dried hard."
    :leathery => "With no steam around it at the start, the crust dried hard."

    // Taste.
    :unsalted if not has_a_stalled_rise(trial) and rises(trial).any(dough => fault.is_in(dough)) =>
      "It tastes of cardboard, and the yeast had little to hold it back."
    :unsalted => "It tastes of cardboard."
    :salty if rises(trial).any(dough => fault.is_in(dough)) =>
      "The salt drowns the wheat, and it slowed the yeast as well."
    :salty => "The salt drowns the wheat."
    :pasty => "Most of bread’s flavour is made by living yeast, and this had none."
    :beery if not has_a_stalled_rise(trial) and rises(trial).any(has_too_much_live_yeast) =>
      "So much yeast hurries the rise, and leaves a smell of beer."
    :beery => "So much yeast leaves a smell of beer."
    :sour if fault.is_in(ripened_by_yeast(trial)) =>
      "It fermented for so long that the acid took over."
    :sour => "It rested for so long that the acid took over."
    :bland if named.card.work is :bake(_, _) =>
      "Flavour takes time, and it went into the oven without any."
    :bland if would_rest_longer_with_less_yeast(trial) =>
      "Flavour takes time. A longer rest gives it that, and so does less yeast."
    :bland => "Flavour takes time. A longer rest gives it that."
  }
}
