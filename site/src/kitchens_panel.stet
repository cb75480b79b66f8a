// The kitchens side by side, and what came out of them.
import icons { Icon }
import widgets/tabs
import ./baking
import ./fair_copy { DayMet, Homecoming }
import ./journal_table { JournalTable }
import ./kitchen_column { KitchenColumn }
import ./kitchens { Kitchen, Pair }
import ./verdict { Verdict }

pub view KitchensPanel() {
  <section class="kitchens" id="kitchens" aria-label="The kitchens">
    <header>
      <h2 id="kitchens-title">{baking.day?.title else "The kitchens"}</h2>
      <tabs.Tabs
        id="pairs"
        aria-label="Which kitchens"
        items={Pair.all}
        selected={baking.pair}
        on.select={baking.visit(value)}
      >
        view label(pair) { {pair.label} }
      </tabs.Tabs>
    </header>
    <tabs.Panel id="pairs" class="panel">
      <div class="under-title">
        <p class="news" role="status">{news()}</p>
        <Playback/>
      </div>
      if baking.is_ending_shown { <Homecoming cards={baking.baked_cards}/> }
      if baking.is_day_met and baking.day is some(day) {
        <DayMet cards={baking.baked_cards} day={day}/>
      }
      <div class="pair">
        for kitchen in baking.pair.kitchens() { <KitchenColumn kitchen={kitchen}/> }
      </div>
      <Verdict trials={baking.tasted}/>
    </tabs.Panel>
    <JournalTable/>
  </section>
}

view Playback() {
  if baking.is_playing {
    <button type="button" class="small" on.click={baking.skip_to_end()}>
      <Icon name={icons.skip_forward}/>"Skip to the loaves"
    </button>
  } else if not baking.trials.is_empty() {
    <label class="rewind">
      "Wind back"
      <input
        type="range"
        min="0"
        max={baking.last_frame}
        value={baking.playhead}
        on.input={baking.wind_to(value)}
      />
    </label>
  }
}

fn news() -> Text {
  // Away from home, "both kitchens" could be taken for the two that make a win.
  if baking.pair == :away and baking.day is none {
    news_from("Jo’s flat and the cottage", outcome_of_a_visit)
  } else {
    news_from("both kitchens", usual_outcome)
  }
}

// `outcome` is given the kitchens that have her loaf.
fn news_from(kitchens: Str, outcome: fn([Kitchen]) -> Text) -> Text {
  if baking.is_playing {
    return "The same cards, followed to the letter in {kitchens}…"
  }

  if baking.trials.is_empty() {
    return "Nothing has been baked yet. Try the cards as they are, and see what comes out."
  }

  if baking.is_out_of_date {
    return "The cards have changed since these loaves. Bake again to try them."
  }

  outcome(baking.trials.filter(trial => trial.is_her_loaf()).map(trial => trial.kitchen))
}

fn usual_outcome(hers_in: [Kitchen]) -> Text {
  match hers_in {
    [] => "Neither loaf is hers yet."
    [only] => "{only.title} has her loaf, but the other kitchen doesn’t."
    _ if baking.is_day_met => "It’s her loaf in both kitchens, and it fits his day."
    _ if baking.day is not none => "It’s her loaf in both kitchens, but it doesn’t fit his day."
    else => "It’s her loaf in both kitchens."
  }
}

fn outcome_of_a_visit(hers_in: [Kitchen]) -> Text {
  away = match hers_in {
    [] => "Neither Jo’s flat nor the cottage has her loaf"
    [:flat] => "Jo’s flat has her loaf and the cottage doesn’t"
    [:cottage] => "The cottage has her loaf and Jo’s flat doesn’t"
    else => "Jo’s flat and the cottage have her loaf"
  }

  link = if baking.is_a_win == (hers_in.size == 2) { "and" } else { "but" }
  at_home = if baking.is_a_win { "both have it" } else { "don’t both have it" }
  "{away}, {link} January and August {at_home}."
}
