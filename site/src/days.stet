// The days in Len's diary. A time is in minutes from the midnight before he starts.
import ./kitchens { Pair }

pub const hour = 60
pub const whole_day = 24 * hour

pub table Day | title: Str          | pair: Pair | start: Int | deadline: Int {
  lunch       | "Jo comes to lunch" | :home      | 7 * hour   | 13 * hour
  market      | "Market day"        | :home      | 8 * hour   | 19 * hour
  picnic      | "The picnic"        | :away      | 18 * hour  | whole_day + 12 * hour
}

// He's there at the minute that he leaves, and at the minute that he's back.
pub data Absence { whereabouts: Text, leaves: Int, back: Int }

pub fn Day.absence(self) -> Absence? {
  match self {
    :lunch => none
    :market => Absence { whereabouts: "at the market", leaves: 9 * hour, back: 13 * hour }
    :picnic => Absence { whereabouts: "in bed", leaves: 22 * hour, back: whole_day + 6 * hour + 30 }
  }
}
