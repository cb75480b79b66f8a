// The model of yeast, dough strength and heat, a minute at a time. It's all in whole numbers, and
// everything in it moves toward a limit, so a dough that's left long enough stops changing exactly.
// That's how a step can know that a sign will never come.
import ./kitchens { Kitchen }
import ./recipe { Place, Water, Work }
import ./weights { Bowl, Portion }

// Qualities are counted in thousandths of a percent, and warmth in hundredths of a degree.
pub const percent = 1000
pub const full = 100 * percent
pub const degree = 100

// At this ripeness the yeast has nothing left to eat.
const spent = 300 * percent
const boiling = 99 * degree
pub const cooked_through = 94 * degree

// A crust takes this many minutes to form, and needs the lid's steam until then.
pub const crust_minutes = 15

pub type Share = Int where 0 <= it <= full

pub data Dough {
  bowl: Bowl = Bowl {},
  live_yeast_mg: Int = 0,
  warmth: Int = 0,
  blend: Int = 0,
  strength: Int = 0,
  tightness: Int = 0,  // Tight dough gains nothing from folding, until it has rested.
  roundness: Int = 0,
  air: Int = 0,   // A dough that has doubled has 100%.
  torn: Int = 0,  // The strength that was lost by rising too far.
  ripeness: Int = 0,
  is_baked: Bool = false,
  crust_age: Int = 0,
  unsteamed_minutes: Int = 0,
  peak_warmth: Int = 0,  // The hottest that the middle has been in the oven.
  color: Int = 0,
  dried: Share = 0,  // The share of the water that has left as steam.
}

// The dough as a step begins, before any time has passed.
pub fn Dough.begin(self, work: Work, kitchen: Kitchen) -> Dough {
  claim result.bowl == @bowl.plus(work.portion())
  claim result.is_baked == (@is_baked or work is :bake(_, _))

  match work {
    :mix(portion, water) => @with_added(portion, water, kitchen)
    :bake(_, _) => Dough { ..self, is_baked: true }
    else => self
  }
}

pub fn Dough.minute_later(self, work: Work, kitchen: Kitchen) -> Dough {
  claim result.bowl == @bowl and result.is_baked == @is_baked
  claim result == self or result.change_left(work, kitchen) < @change_left(work, kitchen)

  match work {
    :mix(_, _) => @kneaded()
    :fold => @folded()
    :shape => @shaped()
    :rest(place) => @rested(air_temperature(place, kitchen) * degree)
    :bake(dial, has_lid) => @baked(dial + kitchen.oven_error, has_lid)
  }
}

// How far the dough is from the limits that this work moves it toward. Every minute that changes
// the dough uses some of that up, which is why no wait goes on for ever.
pub spec fn Dough.change_left(self, work: Work, kitchen: Kitchen) -> Int {
  claim result >= 0

  match work {
    :mix(_, _) => gap(@blend, full) + max(full - @strength, 0) + gap(@roundness, 0) + gap(@air, 0)
    :fold => gap(@tightness, full) + gap(@roundness, 0) + gap(@air, 0)
    :shape => gap(@roundness, full) + gap(@air, 0)
    :rest(place) => gap(@warmth, air_temperature(place, kitchen) * degree) + gap(@ripeness, spent)
    :bake(_, _) => gap(@warmth, boiling)
      + gap(@peak_warmth, boiling)
      + gap(@crust_age, crust_minutes)
      + gap(@color, full)
      + gap(@dried, full)
  }
}

spec fn gap(a: Int, b: Int) -> Int { max(a - b, b - a) }

pub fn air_temperature(place: Place, kitchen: Kitchen) -> Int {
  match place {
    :counter => kitchen.room
    :cupboard => kitchen.room + 9
    :fridge => 4
  }
}

pub fn Dough.steam_grams(self) -> Int { @bowl.water * @dried / full }

pub fn Dough.grams(self) -> Int {
  claim result + @steam_grams() == @bowl.total()

  // A loaf never gains weight, and loses nothing but water.
  claim @bowl.flour + @bowl.salt + @bowl.yeast <= result <= @bowl.total()

  @bowl.total() - @steam_grams()
}

// The most air that the dough can hold without tearing.
pub fn Dough.capacity(self) -> Int { 30 * percent + @strength * 19 / 10 }

fn toward(value: Int, target: Int, step: Int) -> Int {
  stride = max(step, 1)
  if value < target { min(value + stride, target) } else { max(value - stride, target) }
}

fn Dough.with_added(self, portion: Portion, water: Water, kitchen: Kitchen) -> Dough {
  bowl = @bowl.plus(portion)
  if bowl == @bowl { return self }

  poured = match water {
    :tap => kitchen.tap
    :warm => 35
    :kettle => 70
  }

  dry_grams = portion.flour + portion.salt + portion.yeast
  heat = @warmth * @bowl.total() + (portion.water * poured + dry_grams * kitchen.room) * degree
  surviving_mg = if scalds(portion, water) { 0 } else { portion.yeast * 10 * kitchen.live_yeast }
  Dough {
    ..self,
    bowl,
    live_yeast_mg: @live_yeast_mg + surviving_mg,
    warmth: heat / bowl.total(),
    blend: 0,
    strength: if bowl.flour == 0 { 0 } else { @strength * @bowl.flour / bowl.flour },
  }
}

pub fn scalds(portion: Portion, water: Water) -> Bool { water == :kettle and portion.water > 0 }

// The wetter a dough is, the less can be done for it by kneading, and the more it needs folding.
fn Dough.kneading_limit(self) -> Int {
  (50 * percent + (700 - @bowl.per_kilo(:water)) * 150).clamp(25 * percent, 80 * percent)
}

fn Dough.kneaded(self) -> Dough {
  Dough {
    ..self,
    blend: toward(@blend, full, 25 * percent),
    strength: max(@strength, min(@strength + 5 * percent, @kneading_limit())),
    roundness: 0,
    air: toward(@air, 0, 40 * percent),
  }
}

fn Dough.folded(self) -> Dough {
  tightness = toward(@tightness, full, 34 * percent)
  Dough {
    ..self,
    tightness,
    strength: @strength + (tightness - @tightness) * (full - @strength) / full / 2,
    roundness: 0,
    air: toward(@air, 0, 4 * percent),
  }
}

fn Dough.shaped(self) -> Dough {
  Dough {
    ..self,
    roundness: toward(@roundness, full, 22 * percent),
    air: toward(@air, 0, max(@air / 4, percent)),
  }
}

// How hard yeast works at 0 °C, 5 °C, 10 °C and so on.
const yeast_activity = [2, 7, 22, 50, 82, 125, 180, 230, 200, 90, 0]

fn activity(warmth: Int) -> Int {
  span = 5 * degree
  within = warmth.clamp(0, 50 * degree - 1)
  (low, high) = (yeast_activity[within / span], yeast_activity[within / span + 1])
  low + (high - low) * (within % span) / span
}

// Salt holds yeast back, and so does running out of food.
fn Dough.gas_a_minute(self) -> Int {
  if @bowl.flour == 0 { return 0 }
  unchecked = @live_yeast_mg * activity(@warmth) / @bowl.flour
  unchecked * 70 / (60 + @bowl.per_kilo(:salt)) * (spent - @ripeness) / spent
}

fn Dough.rested(self, surroundings: Int) -> Dough {
  warmth = toward(@warmth, surroundings, (surroundings - @warmth).abs() / 45)
  if @is_baked or @ripeness >= spent { return Dough { ..self, warmth } }

  // Flavor depends less on warmth than gas does, so a slow rise tastes of more than a quick one.
  ripening = 25 + activity(@warmth) + @warmth.clamp(0, 15 * degree).pow(2) / 50_000
  Dough { ..@fermented(ripening), warmth, ripeness: min(@ripeness + ripening, spent) }
}

// Gas that the dough can't hold tears it, and then it holds less still, so it peaks and falls.
fn Dough.fermented(self, ripening: Int) -> Dough {
  leak = @air * (110 - @strength / percent) * ripening / 12_000_000
  air = @air + @gas_a_minute() - leak
  tear = min(max(air - @capacity(), 0) / 4, @strength)
  Dough {
    ..self,
    air: min(air, @capacity()),
    torn: @torn + tear,
    strength: max(@strength - tear - ripening / 10, 0),
    tightness: toward(@tightness, 0, 4 * percent),
    roundness: toward(@roundness, 0, ripening / 2),
  }
}

fn Dough.baked(self, oven: Int, has_lid: Bool) -> Dough {
  // The crust feels every degree of the oven, but the wet middle only feels half.
  drive = (oven / 2 + 115) * degree - @warmth
  warmth = toward(@warmth, boiling, drive / (55 + @bowl.total() / 29))
  browning = (oven - 110).pow(2) / 6
  drying = oven * 5 / 2
  is_forming = @crust_age < crust_minutes
  Dough {
    ..self,
    warmth,
    peak_warmth: max(@peak_warmth, min(warmth, boiling)),
    crust_age: if is_forming { @crust_age + 1 } else { @crust_age },
    unsteamed_minutes: @unsteamed_minutes + (if is_forming and not has_lid { 1 } else { 0 }),
    color: toward(@color, full, if has_lid { browning / 4 } else { browning }),
    dried: toward(@dried, full, if has_lid { drying / 2 } else { drying }),
  }
}
