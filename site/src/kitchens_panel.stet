// The kitchens side by side, and what came out of them.
import icons { Icon }
import widgets/tabs
import ./baking
import ./fair_copy { DayMet, Homecoming }
import ./journal_table { JournalTable }
import ./kitchen_column { KitchenColumn }
import ./kitchens { Pair }
import ./verdict { Verdict }

pub view KitchensPanel() {
  <section class="kitchens" id="kitchens" aria-label="The kitchens">
    <header>
      <h2 id="kitchens-title">{baking.day?.title else "The kitchens"}</h2>
      <tabs.Tabs
        id="pairs"
        aria-label="Which kitchens"
        items={Pair.all}
        selected={baking.pair}
        on.select={baking.visit(value)}
      >
        view label(pair) { {pair.label} }
      </tabs.Tabs>
    </header>
    <tabs.Panel id="pairs" class="panel">
      <div class="under-title">
        <p class="news" role="status">{news()}</p>
        <Playback/>
      </div>
      if baking.is_found { <Homecoming cards={baking.baked_cards}/> }
      if baking.is_day_met and baking.day is some(day) {
        <DayMet cards={baking.baked_cards} day={day}/>
      }
      <div class="pair">
        for kitchen in baking.pair.kitchens() { <KitchenColumn kitchen={kitchen}/> }
      </div>
      <Verdict trials={baking.tasted}/>
    </tabs.Panel>
    <JournalTable/>
  </section>
}

view Playback() {
  if baking.is_playing {
    <button type="button" class="small" on.click={baking.skip_to_end()}>
      <Icon name={icons.skip_forward}/>"Skip to the loaves"
    </button>
  } else if not baking.trials.is_empty() {
    <label class="rewind">
      "Wind back"
      <input
        type="range"
        min="0"
        max={baking.last_frame}
        value={baking.playhead}
        on.input={baking.wind_to(value)}
      />
    </label>
  }
}

fn news() -> Text {
  if baking.is_playing {
    return "The same cards, followed to the letter in both kitchens…"
  }

  if baking.trials.is_empty() {
    return "Nothing has been baked yet. Try the cards as they are, and see what comes out."
  }

  if baking.is_out_of_date {
    return "The cards have changed since these loaves. Bake again to try them."
  }

  match baking.trials.filter(trial => trial.is_her_loaf()) {
    [] => "Neither loaf is hers yet."
    [only] => "{only.kitchen.title} has her loaf, but the other kitchen doesn’t."
    _ if baking.is_day_met => "It’s her loaf in both kitchens, and it fits his day."
    _ if baking.day is not none => "It’s her loaf in both kitchens, but it doesn’t fit his day."
    else => "It’s her loaf in both kitchens."
  }
}
