// The kitchens side by side, and what came out of them.
import ./baking
import ./faults { Aspect }
import ./kitchens { Kitchen }
import ./sliced_loaf { SlicedLoaf }
import ./stages { total_minutes }
import ./trial { Trial }
import ./verdict { Stalls, Verdict }
import ./wording { time_taken }

pub view KitchensPanel() {
  <section class="kitchens" id="kitchens" aria-label="The kitchens">
    <header>
      <h2>"The kitchens"</h2>
    </header>
    <p class="news" role="status">{news()}</p>
    <div class="pair">
      for kitchen in baking.shown_kitchens { <KitchenColumn kitchen={kitchen}/> }
    </div>
    <Verdict trials={baking.trials}/>
  </section>
}

view KitchenColumn(kitchen: Kitchen) {
  live trial = baking.trials.first_where(it => it.kitchen == kitchen)

  <article class="kitchen in-{kitchen.name}">
    <h3>{kitchen.title}" "<small>"{kitchen.room} °C"</small></h3>
    if @trial is some(trial) { <Outcome trial={trial}/> }
  </article>
}

view Outcome(trial: Trial) {
  live loaf = trial.loaf()

  <div class="outcome">
    <SlicedLoaf trial={trial}/>
    <p class="score">
      if trial.is_her_loaf() {
        "Her loaf"
      } else {
        "{trial.aspects_right()} of {Aspect.all.size} as he remembers"
      }
      ", in {time_taken(total_minutes(trial.stages))}"
    </p>
    <p class="weight">
      "{@loaf.bowl.total()} g of dough − {@loaf.steam_grams()} g of steam = {@loaf.grams()} g"
    </p>
    <Stalls trial={trial}/>
  </div>
}

fn news() -> Text {
  if baking.trials.is_empty() {
    return "The cards are Len’s first guess. Bake it, and see what comes out."
  }

  if baking.is_out_of_date {
    return "The cards have changed since these loaves. Bake again to try them."
  }

  match baking.trials.filter(trial => trial.is_her_loaf()) {
    [] => "Neither loaf is hers yet."
    [only] => "{only.kitchen.title} has her loaf, but the other kitchen doesn’t."
    else => "It’s her loaf in both kitchens."
  }
}
