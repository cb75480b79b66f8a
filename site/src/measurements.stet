// The numbers that go with a criticism, in words.
import ./dough { Dough, degree, percent }
import ./faults { Fault }
import ./gauges { Gauge }
import ./her_range { number_behind }
import ./stages { Stage }
import ./wording { bakers_percent, times_its_size }

// Says what the blamed step did, in a sentence that follows its name.
pub fn evidence(fault: Fault, stage: Stage) -> Text {
  gauge = fault.gauge
  subject = "{determiner(gauge)} {noun(gauge)}"
  (before, after) = (amount_of(fault, stage.before), amount_of(fault, stage.after))
  match fault.limit {
    _ if stage.before.bowl.flour == 0 => "left {subject} at {after}."
    :at_most(_) => "took {subject} from {before} to {after}."
    // The middle cooled after an earlier Bake, and this one didn't get it as hot again.
    :at_least(_) if gauge == :peak_warmth and stage.after.warmth < stage.after.peak_warmth =>
      "got {subject} no hotter than {stage.after.warmth / degree} °C."
    :at_least(_) if gauge.is_job_of(stage) => "left {subject} at {after}."
    :at_least(_) if gauge.read(stage.after) < gauge.read(stage.before) => if before == after {
      "took a little off {subject}, leaving it at {after}."
    } else {
      "took {subject} from {before} down to {after}."
    }
    :at_least(_) => "baked it with {subject} still at {after}."
  }
}

// The blamed step's amount may be just as she had it, if a later step tipped the loaf over. Her own
// amounts are the puzzle, so Len only gives hers for the gauges that have no units.
pub fn finished_amount(fault: Fault, stage: Stage, loaf: Dough) -> Text? {
  if number_behind(fault, loaf) is some((quality, number)) {
    hers = "{quality.least} to {quality.most}"
    return "The finished loaf’s {quality.name} is {number}, and hers was {hers}."
  }

  amount = amount_of(fault, loaf)
  if fault.limit is :at_least(_) or amount == amount_of(fault, stage.after) { return none }
  "The finished loaf’s {noun(fault.gauge)} is {amount}."
}

table noun(gauge: Gauge) -> Str {
  :flour                           => "flour"
  :water                           => "water"
  :salt                            => "salt"
  :yeast                           => "yeast"
  :live_yeast                      => "live yeast"
  :blend                           => "mixing"
  :strength or :toughness or :torn => "strength"
  :ripeness                        => "ripeness"
  :roundness                       => "skin"
  :air                             => "size"
  :peak_warmth or :coolness        => "middle"
  :color                           => "browning"
  :unsteamed                       => "time without steam"
  :dried                           => "water lost"
}

fn determiner(gauge: Gauge) -> Str {
  if gauge is :strength | :toughness | :torn | :ripeness | :roundness | :air {
    "its"
  } else {
    "the"
  }
}

fn amount_of(fault: Fault, dough: Dough) -> Text {
  reading = fault.gauge.read(dough)
  match fault.gauge {
    :flour => "{reading} g"
    :water | :salt | :yeast => "{bakers_percent(reading)} of the flour"
    :live_yeast => "{reading / 1000} g"
    :blend | :color => "{reading / percent}%"
    // These are rounded as the finished loaf's is, so that one gauge never shows as two numbers.
    :strength | :toughness | :ripeness => {
      (_, number) = number_behind(fault, dough) else panic("these gauges' faults give one")
      "{number}"
    }
    :torn => "{dough.strength / percent}"
    :roundness => "{reading / percent}% taut"
    :air => times_its_size(reading)
    :peak_warmth => "{reading / degree} °C"
    :coolness => "{dough.warmth / degree} °C"
    :unsteamed => "{reading} min"
    :dried => "{dough.steam_grams()} g"
  }
}
