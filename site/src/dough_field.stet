// The Dough total, where the player can type the weight that they want.
import widgets/toasts
import ./bench
import ./grams_field { GramsField }
import ./recipe { totals }
import ./scaling { Refusal, least_dough }
import ./weights { max_grams, read_weight }

pub view DoughField() {
  live grams = totals(bench.cards).total()

  fn refuse(reason: Str) {
    toasts.show("{reason}, so the dough is still {@grams} g.", kind: :warning)
  }

  fn weigh(text: Str) {
    wanted = read_weight(text)
      else return refuse("That isn’t a weight in whole grams that the scale can read")
    if bench.scale_to(wanted) is some(refusal) { refuse(explain(refusal)) }
  }

  <GramsField
    grams={@grams}
    aria-label="Dough weight"
    disabled={@grams == 0}
    on.settle={weigh(value)}
  />
}

fn explain(refusal: Refusal) -> Text {
  match refusal {
    :no_dough => "No card weighs anything out"
    :too_light => "It takes {least_dough} g or more to make a dough"
    :too_heavy(position, ingredient, grams) => "Step {position + 1} would need {grams} g of {ingredient.name}. The scale only weighs up to {max_grams} g"
  }
}
