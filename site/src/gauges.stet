// A gauge is one thing that can be measured in a dough, at any step. All read 0 in an empty bowl.
import ./dough { Dough, percent }
import ./fairness { measure }
import ./stages { Stage }
import ./weights { Ingredient }

pub type Gauge =
  | flour
  | water
  | salt
  | yeast
  | live_yeast
  | blend
  | strength
  | toughness
  | roundness
  | air
  | torn
  | ripeness
  | peak_warmth
  | coolness
  | color
  | unsteamed
  | dried

pub fn Gauge.read(self, dough: Dough) -> Int {
  claim result == measure(dough, self)

  match self {
    :flour => dough.bowl.flour
    :water => dough.bowl.per_kilo(:water)
    :salt => dough.bowl.per_kilo(:salt)
    :yeast => dough.bowl.per_kilo(:yeast)
    :live_yeast => dough.live_yeast_mg
    :blend => dough.blend
    :strength => dough.strength
    :toughness => max(dough.strength - 68 * percent, 0)  // That's the strength that isn't needed.
    :roundness => dough.roundness
    :air => dough.air
    :torn => dough.torn
    :ripeness => dough.ripeness
    :peak_warmth => dough.peak_warmth
    :coolness => if dough.is_baked { -dough.warmth } else { 0 }
    :color => dough.color
    :unsteamed => dough.unsteamed_minutes
    :dried => dough.dried
  }
}

claim every gauge: Gauge { gauge.read(Dough {}) == 0 }

pub fn Gauge.ingredient(self) -> Ingredient? {
  match self {
    :flour => :flour
    :water => :water
    :salt => :salt
    :yeast | :live_yeast => :yeast
    else => none
  }
}

// Whether raising this gauge was the step's job.
pub fn Gauge.is_job_of(self, stage: Stage) -> Bool {
  work = stage.card.work
  match self {
    :flour | :water | :salt | :yeast | :live_yeast =>
      @ingredient() is some(ingredient) and weighs_out(stage, ingredient)
    :blend => work is :mix(_, _)
    :strength => work is :fold | :mix(_, _)
    :roundness => work is :shape
    :air | :ripeness => work is :rest(_) and not stage.before.is_baked
    :coolness => stage.after.is_baked  // The last step decides how hot the loaf is when it's cut.
    :peak_warmth | :color => work is :bake(_, _)
    :toughness | :torn | :unsteamed | :dried => false
  }
}

// An ingredient that's missing altogether is put down to the first Mix card.
fn weighs_out(stage: Stage, ingredient: Ingredient) -> Bool {
  :mix(portion, _) = stage.card.work else return false
  portion.grams(ingredient) > 0 or stage.before.bowl.flour == 0
}
