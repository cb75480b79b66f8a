// The column of cards, with what they add up to.
import icons { Icon }
import extra/sortable { Sortable }
import ./baking
import ./bench
import ./dough_field { DoughField }
import ./recipe { Snag, find_snag, totals }
import ./sheet { Kind, kind_of, max_cards }
import ./step_card { StepCard }
import ./weights { Ingredient }
import ./wording { bakers_percent }

pub view RecipePanel() {
  live snag = find_snag(bench.cards)

  <section class="recipe" id="recipe" aria-label="The recipe">
    <header>
      <h2>"The recipe"</h2>
      <button
        type="button"
        class="ghost small"
        disabled={not bench.can_undo}
        on.click={bench.step_back()}
      >
        <Icon name={icons.undo_2}/>"Undo"
      </button>
      <button
        type="button"
        class="ghost small"
        disabled={not bench.can_redo}
        on.click={bench.step_forward()}
      >
        <Icon name={icons.redo_2}/>"Redo"
      </button>
    </header>
    <p class="muted">
      "Drag the cards into order. End each by the clock, or when the dough gives a sign."
    </p>
    <Sortable
      items={bench.cards}
      id={card => card.id}
      name={card => kind_of(card.work).label}
      label="Step cards"
      class="cards"
      by_handle_only
      on.move={bench.move(value)}
    >
      view row(card) { <StepCard card={card}/> }
    </Sortable>
    <SpareCards/>
    <Totals/>
    <div class="go">
      if @snag is some(snag) { <p class="alert warning" role="alert">{explain(snag)}</p> }
      <button type="button" class="primary" disabled={@snag is not none} on.click={baking.bake()}>
        <Icon name={icons.flame}/>"Bake in both kitchens"
      </button>
    </div>
  </section>
}

view SpareCards() {
  <div class="spares" role="group" aria-label="Spare cards">
    for kind in Kind.all {
      <button
        type="button"
        class="kind-{kind.name}"
        aria-label="Add a {kind.label} card"
        disabled={bench.laid_out.is_full()}
        on.click={bench.add(kind, none)}
      >
        "+ {kind.label}"
      </button>
    }
  </div>
  if bench.laid_out.is_full() {
    <p class="muted">"There’s only room on the table for {max_cards} cards."</p>
  }
}

view Totals() {
  live bowl = totals(bench.cards)

  <dl class="totals">
    for ingredient in Ingredient.all {
      <div>
        <dt>{ingredient.label}</dt>
        <dd class="grams">"{@bowl.grams(ingredient)} g"</dd>
        if ingredient != :flour and @bowl.flour > 0 {
          <dd class="share">"{bakers_percent(@bowl.per_kilo(ingredient))} of flour"</dd>
        }
      </div>
    }
    <div><dt>"Dough"</dt><dd><DoughField/></dd></div>
  </dl>
}

fn explain(snag: Snag) -> Text {
  match snag {
    :no_mix_first => "The bowl is empty. Begin with a Mix card."
    :no_dough => "Step 1 needs both flour and water to make a dough."
    :no_bake => "It never goes in the oven. Add a Bake card."
    :handled_after_baking(position) =>
      "Step {position + 1} works a loaf that’s already baked. Move it above the first Bake card."
  }
}
