import ./weights { Bowl }

// With a kilogram of flour, each gram of anything else is one part in the thousand.
fn kilo(water: Size = 0, salt: Size = 0, yeast: Size = 0) -> Dough {
  Dough { bowl: Bowl { flour: 1000, water, salt, yeast } }
}

// A loaf that's on the fault's limit when `past` is 0, and just beyond it when `past` is 1.
fn near_the_limit(fault: Fault, past: Int) -> Dough {
  match fault {
    :small => Dough { bowl: Bowl { flour: 400 - past } }
    :huge => Dough { bowl: Bowl { flour: 650 + past } }
    :stiff => kilo(water: 670 - past)
    :slack => kilo(water: 780 + past)
    :unsalted => kilo(salt: 16 - past)
    :salty => kilo(salt: 24 + past)
    :beery => kilo(yeast: 11 + past)
    :brick | :lifeless | :pasty => Dough { live_yeast_mg: 1 - past }
    :streaky => Dough { blend: 100_000 - past }
    :weak => Dough { strength: 54_000 - past }
    :tough => Dough { strength: 84_000 + past }
    :sunken | :ragged => Dough { torn: 6000 + past }
    :sprawling => Dough { roundness: 55_000 - past }
    :squat => Dough { air: 45_000 - past }
    :dense => Dough { air: 72_000 - past }
    :cavernous => Dough { air: 110_000 + past }
    :bland => Dough { ripeness: 27_000 - past }
    :sour => Dough { ripeness: 90_000 + past }
    :gummy => Dough { peak_warmth: 9400 - past }
    :dry => Dough { dried: 25_000 + past }
    :pale => Dough { color: 55_000 - past }
    :burnt => Dough { color: 76_000 + past }
    :leathery => Dough { unsteamed_minutes: 3 + past }
    :smeared => Dough { is_baked: true, warmth: 4500 + past }
  }
}

test "each fault begins just beyond its limit" {
  fault = each(Fault.all)
  expect not fault.is_in(near_the_limit(fault, 0)) and fault.is_in(near_the_limit(fault, 1))
}

test "each aspect has its own faults, with causes before symptoms" {
  (aspect, names) = each(
    (Aspect.shape, "small huge brick sunken slack sprawling squat"),
    (Aspect.holes, "lifeless ragged stiff weak dense cavernous"),
    (Aspect.crumb, "streaky gummy dry tough smeared"),
    (Aspect.crust, "burnt pale leathery"),
    (Aspect.taste, "unsalted salty pasty beery sour bland"),
  )
  expect Fault.all.filter(it => it.aspect == aspect).map(it => "{it.name}").join(" ") == names
}
