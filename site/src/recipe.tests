const mixing: Work = :mix(Portion { flour: 333, water: 251, yeast: 3 }, :tap)
const baking: Work = :bake(230, false)

fn cards_for(works: [Work]) -> List<Card> { numbered(works.map(work => (work, Ending.clock(5)))) }

test "the totals count every Mix card, to the gram" {
  second: Work = :mix(Portion { flour: 168, water: 100, salt: 11, yeast: 1 }, :warm)
  bowl = totals(cards_for([mixing, :fold, second, baking]))
  expect bowl == Bowl { flour: 501, water: 351, salt: 11, yeast: 4 }
  expect bowl.total() == 867
}

test "a recipe has to make a dough, and then bake it" {
  expect find_snag([]) == :no_mix_first
  expect find_snag(cards_for([:fold, mixing, baking])) == :no_mix_first
  expect find_snag(cards_for([:mix(Portion { flour: 500 }, :tap), baking])) == :no_dough
  expect find_snag(cards_for([:mix(Portion { water: 500 }, :tap), baking])) == :no_dough
  expect find_snag(cards_for([mixing, :shape])) == :no_bake
  expect find_snag(cards_for([mixing, baking, :shape, baking])) == :handled_after_baking(2)
  expect find_snag(cards_for([mixing, baking, :rest(:fridge), baking])) is none
  expect find_snag(first_guess) is none and find_snag(her_way) is none
}
