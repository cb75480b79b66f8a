// Numbers and cards, as the page words them.

pub fn time_taken(minutes: Int) -> Text {
  match (minutes / 60, minutes % 60) {
    (0, _) => "{minutes} min"
    (hours, 0) => "{hours} h"
    (hours, left) => "{hours} h {left} min"
  }
}

expect time_taken(0) == "0 min" and time_taken(120) == "2 h" and time_taken(75) == "1 h 15 min"

pub fn bakers_percent(per_kilo: Int) -> Text {
  if per_kilo % 10 == 0 { "{per_kilo / 10}%" } else { "{per_kilo / 10}.{per_kilo % 10}%" }
}

expect bakers_percent(720) == "72%" and bakers_percent(8) == "0.8%"
