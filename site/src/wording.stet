// Numbers and cards, as the page words them.
import ./days { Absence, hour, whole_day }
import ./dough { full }
import ./kitchens { Kitchen }
import ./recipe { Card, Water }
import ./sheet { kind_of }
import ./weights { Ingredient, Portion }

pub fn time_taken(minutes: Int) -> Text {
  match (minutes / 60, minutes % 60) {
    (0, _) => "{minutes} min"
    (hours, 0) => "{hours} h"
    (hours, left) => "{hours} h {left} min"
  }
}

expect time_taken(0) == "0 min" and time_taken(120) == "2 h" and time_taken(75) == "1 h 15 min"

pub fn clock_time(time: Int) -> Text {
  "{(time % whole_day / hour).zero_pad(2)}:{(time % hour).zero_pad(2)}"
}

// Returns none for a time on the day that Len starts.
pub fn later_day(time: Int) -> Text? {
  match time / whole_day {
    0 => none
    1 => "next day"
    days => "({days} days later)"
  }
}

pub fn time_and_day(time: Int) -> Text {
  if later_day(time) is some(day) { "{clock_time(time)} {day}" } else { clock_time(time) }
}

expect time_and_day(1439) == "23:59" and time_and_day(1440) == "00:00 next day"
expect time_and_day(2879) == "23:59 next day" and time_and_day(2945) == "01:05 (2 days later)"

pub fn absence_times(away: Absence) -> Text {
  "{away.whereabouts}, {time_and_day(away.leaves)} to {time_and_day(away.back)}"
}

pub fn bakers_percent(per_kilo: Int) -> Text {
  if per_kilo % 10 == 0 { "{per_kilo / 10}%" } else { "{per_kilo / 10}.{per_kilo % 10}%" }
}

expect bakers_percent(720) == "72%" and bakers_percent(8) == "0.8%"

// This rounds down, so a dough is never called 2.0× before it has doubled.
pub fn times_its_size(air: Int) -> Text {
  tenths = (full + air) * 10 / full
  "{tenths / 10}.{tenths % 10}×"
}

expect times_its_size(full - 1) == "1.9×" and times_its_size(full) == "2.0×"

pub fn step_name(at: Int, card: Card) -> Text { "Step {at + 1}, {kind_of(card.work).label}" }

pub fn conditions(kitchen: Kitchen) -> Text {
  var words = "{kitchen.room} °C"
  if kitchen.oven_error > 0 { words += ", oven {kitchen.oven_error}° hot" }
  if kitchen.oven_error < 0 { words += ", oven {-kitchen.oven_error}° cool" }
  if kitchen.live_yeast < 100 { words += ", old yeast" }
  words
}

pub fn instruction(card: Card) -> Text {
  work = match card.work {
    :mix(portion, water) => mixing(portion, water)
    :fold => "Fold it over on itself"
    :shape => "Shape it into a round"
    :rest(place) => "Rest it {place.label}"
    :bake(dial, true) => "Bake at {dial} °C with the lid on"
    :bake(dial, false) => "Bake at {dial} °C with the lid off"
  }

  match card.ending {
    :clock(minutes) => "{work} for {time_taken(minutes)}."
    :sign(sign) => "{work} until {sign.label}."
  }
}

fn mixing(portion: Portion, water: Water) -> Text {
  added = Ingredient.all.filter(it => portion.grams(it) > 0).map(it => {
    weight = "{portion.grams(it)} g {it.name}"
    if it == :water { "{weight} ({water.label})" } else { weight }
  })

  if added.is_empty() { "Knead it" } else { "Mix in {added.join(", ")}" }
}
