const usual = Portion { flour: 500, water: 360, salt: 10, yeast: 4 }
const on_the_table: Work = :rest(:counter)

fn Dough.after(self, work: Work, minutes: Int, kitchen: Kitchen = :flat) -> Dough {
  var dough = @begin(work, kitchen)
  for _ in 0..minutes { dough = dough.minute_later(work, kitchen) }

  dough
}

fn mixed(portion: Portion = usual, water: Water = :tap, kitchen: Kitchen = :flat) -> Dough {
  Dough {}.after(:mix(portion, water), 10, kitchen)
}

fn air_in_an_hour(portion: Portion = usual, water: Water = :tap, kitchen: Kitchen = :flat) -> Int {
  mixed(portion, water, kitchen).after(on_the_table, 60, kitchen).air
}

test "a dough starts at the average temperature of what's in it" {
  // That's 600 g at 16 °C, and 400 g at 35 °C.
  expect mixed(Portion { flour: 600, water: 400 }, :warm, :january).warmth == 2360
}

test "warmth and yeast speed the rise, salt slows it, and the kettle stops it" {
  expect air_in_an_hour(kitchen: :august) > 2 * air_in_an_hour(kitchen: :january)
  expect air_in_an_hour(Portion { ..usual, yeast: 8 }) > air_in_an_hour()
  expect air_in_an_hour(Portion { ..usual, salt: 20 }) < air_in_an_hour()
  expect air_in_an_hour(water: :kettle) == 0
}

test "a dough that's left too long peaks, tears and falls" {
  peak = mixed(kitchen: :august).after(on_the_table, 120, :august)
  fallen = peak.after(on_the_table, 120, :august)
  expect peak.air > full and peak.torn == 0
  expect fallen.air < full / 2 and fallen.strength < peak.strength / 2
}

test "a second fold only adds strength after a rest" {
  once = mixed().after(:fold, 3)
  expect once.strength > mixed().strength
  expect once.after(:fold, 3).strength == once.strength
  expect once.after(on_the_table, 30).after(:fold, 3).strength > once.strength
}

test "a lid keeps the crust pale and the steam in" {
  (covered, bare) = (mixed().after(:bake(230, true), 20), mixed().after(:bake(230, false), 20))
  expect covered.color < bare.color and covered.grams() > bare.grams()
  expect covered.unsteamed_minutes == 0 and bare.unsteamed_minutes == 15
}

test "a loaf can lose its water in the oven, and nothing else" {
  expect mixed().after(:bake(280, false), 1440).grams() == 514
}
