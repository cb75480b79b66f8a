// The ways in which a loaf can differ from the one that Len remembers.
import ./dough { Dough, cooked_through, degree, percent }
import ./fairness { has_fault }
import ./gauges { Gauge }

pub type Aspect = shape | holes | crumb | crust | taste
pub type Limit = at_least(Int) | at_most(Int)

// Within an aspect, a cause comes before its symptoms, and Len mentions the first that he finds.
pub table Fault | aspect: Aspect | gauge: Gauge | limit: Limit {
  small         | :shape         | :flour       | :at_least(400)
  huge          | :shape         | :flour       | :at_most(650)
  brick         | :shape         | :live_yeast  | :at_least(1)
  sunken        | :shape         | :torn        | :at_most(6 * percent)
  slack         | :shape         | :water       | :at_most(780)
  sprawling     | :shape         | :roundness   | :at_least(55 * percent)
  squat         | :shape         | :air         | :at_least(45 * percent)
  lifeless      | :holes         | :live_yeast  | :at_least(1)
  ragged        | :holes         | :torn        | :at_most(6 * percent)
  stiff         | :holes         | :water       | :at_least(670)
  weak          | :holes         | :strength    | :at_least(54 * percent)
  dense         | :holes         | :air         | :at_least(72 * percent)
  cavernous     | :holes         | :air         | :at_most(110 * percent)
  streaky       | :crumb         | :blend       | :at_least(100 * percent)
  gummy         | :crumb         | :peak_warmth | :at_least(cooked_through)
  dry           | :crumb         | :dried       | :at_most(25 * percent)
  tough         | :crumb         | :toughness   | :at_most(16 * percent)
  smeared       | :crumb         | :coolness    | :at_least(-45 * degree)
  burnt         | :crust         | :color       | :at_most(76 * percent)
  pale          | :crust         | :color       | :at_least(55 * percent)
  leathery      | :crust         | :unsteamed   | :at_most(3)
  unsalted      | :taste         | :salt        | :at_least(16)
  salty         | :taste         | :salt        | :at_most(24)
  pasty         | :taste         | :live_yeast  | :at_least(1)
  beery         | :taste         | :yeast       | :at_most(11)
  sour          | :taste         | :ripeness    | :at_most(90 * percent)
  bland         | :taste         | :ripeness    | :at_least(27 * percent)
}

pub fn Fault.is_in(self, dough: Dough) -> Bool {
  claim result == has_fault(dough, self)

  match @limit {
    :at_least(least) => @gauge.read(dough) < least
    :at_most(most) => @gauge.read(dough) > most
  }
}

pub fn faults_in(loaf: Dough) -> List<Fault> {
  claim every fault: Fault { result.has(fault) == has_fault(loaf, fault) }
  claim every later in 0..result.size {
    every earlier in 0..later { Int(result[earlier]) < Int(result[later]) }
  }

  Fault.all.filter(fault => fault.is_in(loaf))
}
