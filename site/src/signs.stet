// What each sign means, in the model's terms.
import ./dough { Dough, cooked_through, degree, full, percent }
import ./recipe { Sign }

pub fn shows(dough: Dough, sign: Sign) -> Bool {
  match sign {
    :blended => dough.blend >= full
    :smooth => dough.blend >= full and dough.strength >= 40 * percent
    :windowpane => dough.blend >= full and dough.strength >= 65 * percent
    :resists => dough.tightness >= full
    :taut => dough.roundness >= 85 * percent
    :half_risen => dough.air >= 50 * percent
    :doubled => dough.air >= 100 * percent
    :tripled => dough.air >= 200 * percent
    :slow_dent => not dough.is_baked and dough.air >= 80 * percent
    :cool => dough.is_baked and dough.warmth <= 35 * degree
    :golden => dough.color >= 35 * percent
    :conker => dough.color >= 60 * percent
    :hollow => dough.peak_warmth >= cooked_through
  }
}
