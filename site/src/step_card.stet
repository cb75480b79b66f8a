// One card, with the fields that say what to do and when to stop.
import icons { Icon }
import widgets/menus
import widgets/toasts
import ./baking
import ./bench
import ./faults { Aspect }
import ./grams_field { GramsField }
import ./recipe { Card, Dial, Ending, Place, Water, Work }
import ./remarks { fault_headline }
import ./sheet { Kind, kind_of }
import ./weights { Grams, Ingredient, Portion, max_grams, read_grams }
import ./wording { time_taken }

pub view StepCard(card: Card) {
  live kind = kind_of(card.work)
  live number = (bench.laid_out.position_of(card.id) else 0) + 1

  fn set_work(work: Work) { bench.rewrite(Card { ..card, work }) }

  <article
    class="step kind-{@kind.name}"
    class.current={baking.current_card_id == card.id}
    id="card-{card.id}"
    tabindex="-1"
    aria-label="Step {@number}: {@kind.label}"
  >
    <header>
      <span class="step-number">{@number}</span>
      <h3>{@kind.label}</h3>
      <div class="setting">
        <Setting work={card.work} number={@number} on.pick={set_work(value)}/>
      </div>
      <CardButtons id={card.id} number={@number}/>
    </header>
    if card.work is :mix(portion, water) {
      <Scales portion={portion} number={@number} on.weigh={set_work(:mix(value, water))}/>
    }
    <EndingFields
      card={card}
      number={@number}
      on.pick={bench.rewrite(Card { ..card, ending: value })}
    />
    <LastBake id={card.id}/>
    <Blame id={card.id}/>
  </article>
}

// How long this card took in each kitchen.
view LastBake(id: Int) {
  <div class="last-bake" class.out-of-date={baking.is_out_of_date}>
    for trial in baking.tasted key trial.kitchen {
      stage = trial.stages.first_where(it => it.card.id == id) else continue
      <span class.danger={stage.is_stalled}>
        "{trial.kitchen.title}: "
        <b>
          if stage.is_stalled { "never" } else { {time_taken(stage.minutes)} }
        </b>
      </span>
    }
  </div>
}

// The criticisms that point to this card.
view Blame(id: Int) {
  <ul class="blame" aria-label="Faults from this step">
    for trial in baking.tasted key trial.kitchen {
      for aspect in Aspect.all {
        if trial.criticism_of(aspect) is some(it) and trial.stages[it.at].card.id == id {
          <li class="badge danger">
            "{trial.kitchen.title}: {fault_headline(it.fault).lower_ascii()}"
          </li>
        }
      }
    }
  </ul>
}

view CardButtons(id: Int, number: Int) {
  <div class="card-buttons">
    <menus.Menu
      class="ghost icon small"
      aria-label="Add a card after step {number}"
      data-tip="Add a card after this one"
      disabled={bench.laid_out.is_full()}
    >
      view label() { <Icon name={icons.plus}/> }
      for kind in Kind.all {
        <menus.MenuItem on.click={bench.add(kind, id)}>{kind.label}</menus.MenuItem>
      }
    </menus.Menu>
    <button
      type="button"
      class="ghost icon small"
      aria-label="Remove step {number}"
      data-tip="Remove this card"
      on.click={bench.remove(id)}
    >
      <Icon name={icons.x}/>
    </button>
  </div>
}

view Setting(work: Work, number: Int, on.pick: Work) {
  match work {
    :mix(portion, water) => {
      <select
        aria-label="Water’s warmth in step {number}"
        value={water}
        on.change={on.pick(:mix(portion, value))}
      >
        for choice in Water.all {
          <option value={choice.name}>"water {choice.label}"</option>
        }
      </select>
    }
    :rest(place) => {
      <select aria-label="Place for step {number}" value={place} on.change={on.pick(:rest(value))}>
        for choice in Place.all { <option value={choice.name}>{choice.label}</option> }
      </select>
    }
    :bake(dial, has_lid) => {
      <select
        aria-label="Oven for step {number}"
        value={dial}
        on.change={on.pick(:bake(value, has_lid))}
      >
        for choice in 150..=280 by 10 { <option value="{choice}">"at {choice} °C"</option> }
      </select>
      <label class="lid">
        <input
          type="checkbox"
          aria-label="Lid on in step {number}"
          checked={has_lid}
          on.change={on.pick(:bake(dial, checked))}
        />
        "lid on"
      </label>
    }
    :fold => <span class="how">"it over on itself"</span>
    :shape => <span class="how">"it into a round"</span>
  }
}

view Scales(portion: Portion, number: Int, on.weigh: Portion) {
  <div class="scales">
    for ingredient in Ingredient.all {
      <WeightField
        ingredient={ingredient}
        grams={portion.grams(ingredient)}
        number={number}
        on.weigh={on.weigh(portion.reweighed(ingredient, value))}
      />
    }
  </div>
}

view WeightField(ingredient: Ingredient, grams: Grams, number: Int, on.weigh: Grams) {
  fn weigh(text: Str) {
    if read_grams(text) is some(weight) { return on.weigh(weight) }
    toasts.show(
      "The scale weighs 0 to {max_grams} whole grams, so the {ingredient.name} is still {grams} g.",
      kind: :warning,
    )
  }

  <label>
    {ingredient.label}
    <GramsField
      grams={grams}
      aria-label="{ingredient.label} in step {number}"
      on.settle={weigh(value)}
    />
  </label>
}

view EndingFields(card: Card, number: Int, on.pick: Ending) {
  live kind = kind_of(card.work)
  live is_timed = card.ending is :clock(_)

  <div class="ending">
    <div class="segmented" role="group" aria-label="How step {number} ends">
      <button
        type="button"
        aria-label="End step {number} by the clock"
        aria-pressed={@is_timed}
        on.click={if not @is_timed { on.pick(:clock(@kind.usual_minutes)) }}
      >
        <Icon name={icons.clock}/>"Clock"
      </button>
      <button
        type="button"
        aria-label="End step {number} by a sign"
        aria-pressed={not @is_timed}
        on.click={if @is_timed { on.pick(:sign(bench.laid_out.first_sign_for(card))) }}
      >
        <Icon name={icons.eye}/>"Sign"
      </button>
    </div>
    match card.ending {
      :clock(minutes) => {
        <select
          aria-label="Time for step {number}"
          value={minutes}
          on.change={on.pick(:clock(value))}
        >
          for choice in @kind.times() {
            <option value="{choice}">"for {time_taken(choice)}"</option>
          }
        </select>
      }
      :sign(sign) => {
        <select aria-label="Sign for step {number}" value={sign} on.change={on.pick(:sign(value))}>
          for choice in @kind.signs() {
            <option value={choice.name}>"until {choice.label}"</option>
          }
        </select>
      }
    }
  </div>
}
