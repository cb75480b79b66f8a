// Ingredients are only ever counted in whole grams, so no total is rounded.
import json { Json }

// The kitchen scale goes up to a kilogram.
pub type Grams = Int where 0 <= it <= 1000
pub const max_grams = 1000

expect Grams.of(max_grams) is not none and Grams.of(max_grams + 1) is none

pub fn read_weight(text: Str) -> Int? { text.trim().to_int() }

pub fn read_grams(text: Str) -> Grams? { Grams.of(try read_weight(text)) }

pub table Ingredient | label: Str {
  flour              | "Flour"
  water              | "Water"
  salt               | "Salt"
  yeast              | "Yeast"
}

// What one card weighs out.
pub data Portion { flour: Grams = 0, water: Grams = 0, salt: Grams = 0, yeast: Grams = 0 }
pub Portion is Json

pub fn Portion.grams(self, ingredient: Ingredient) -> Grams {
  match ingredient {
    :flour => @flour
    :water => @water
    :salt => @salt
    :yeast => @yeast
  }
}

pub fn Portion.reweighed(self, ingredient: Ingredient, grams: Grams) -> Portion {
  claim every other: Ingredient {
    result.grams(other) == if other == ingredient { grams } else { @grams(other) }
  }

  match ingredient {
    :flour => Portion { ..self, flour: grams }
    :water => Portion { ..self, water: grams }
    :salt => Portion { ..self, salt: grams }
    :yeast => Portion { ..self, yeast: grams }
  }
}

// All that has been weighed out so far.
pub data Bowl { flour: Size = 0, water: Size = 0, salt: Size = 0, yeast: Size = 0 }

pub fn Bowl.grams(self, ingredient: Ingredient) -> Int {
  claim result == [@flour, @water, @salt, @yeast][Int(ingredient)]

  match ingredient {
    :flour => @flour
    :water => @water
    :salt => @salt
    :yeast => @yeast
  }
}

pub fn Bowl.plus(self, portion: Portion) -> Bowl {
  claim every ingredient: Ingredient {
    result.grams(ingredient) == @grams(ingredient) + portion.grams(ingredient)
  }

  Bowl {
    flour: @flour + portion.flour,
    water: @water + portion.water,
    salt: @salt + portion.salt,
    yeast: @yeast + portion.yeast,
  }
}

pub fn Bowl.total(self) -> Int {
  claim result == Ingredient.all.sum(ingredient => @grams(ingredient))

  @flour + @water + @salt + @yeast
}

// Bakers measure everything against the flour. This is in grams to the kilogram, rounded down.
pub fn Bowl.per_kilo(self, ingredient: Ingredient) -> Int {
  if @flour == 0 { 0 } else { @grams(ingredient) * 1000 / @flour }
}

expect Bowl { flour: 500, water: 351 }.per_kilo(:water) == 702
expect Bowl { water: 351 }.per_kilo(:water) == 0
