import ./dough { full }
import ./recipe { Ending, first_guess, her_way, numbered, totals }
import ./weights { Portion }

const usual = Portion { flour: 500, water: 360, salt: 10, yeast: 4 }

fn stage_after_mixing(portion: Portion, work: Work, ending: Ending, kitchen: Kitchen) -> Stage {
  cards = numbered([(:mix(portion, :tap), :clock(10)), (:fold, :clock(3)), (work, ending)])
  follow(cards, kitchen)[2]
}

test "the clock is the same in every kitchen" (kitchen: Kitchen) {
  expect follow(first_guess, kitchen).map(stage => stage.minutes) == [10, 90, 3, 75, 30]
}

test "a rest until doubled ends in the minute that the dough doubles" (kitchen: Kitchen) {
  stage =
    stage_after_mixing(Portion { ..usual, yeast: 7 }, :rest(:counter), :sign(:doubled), kitchen)
  expect stage.after.air >= full and not stage.is_stalled
  expect carry_on(stage.before, stage.card.work, kitchen, stage.minutes - 1).air < full
}

test "January takes more than twice as long as August to double" {
  expect follow(her_way, :january)[3].minutes > 2 * follow(her_way, :august)[3].minutes
}

test "a sign that already shows takes no time" {
  stage = stage_after_mixing(usual, :fold, :sign(:resists), :august)
  expect stage.minutes == 0 and not stage.is_stalled and stage.after == stage.before
}

test "a dough with no yeast is reported never to double" {
  stage =
    stage_after_mixing(Portion { ..usual, yeast: 0 }, :rest(:counter), :sign(:doubled), :august)
  expect stage.is_stalled and stage.minutes == 480
}

test "a sign that's merely slow is waited for, long past Len's patience" {
  stage = stage_after_mixing(usual, :rest(:fridge), :sign(:half_risen), :january)
  expect not stage.is_stalled and stage.minutes > 2 * patience(stage.card.work)
}

test "any cards at all can be followed, and no gram goes missing" (
  cards: List<Card>,
  kitchen: Kitchen,
) {
  loaf = loaf_of(follow(cards, kitchen))
  expect loaf.bowl == totals(cards)
  expect 0 <= loaf.steam_grams() <= loaf.bowl.water
}
