// Len's diary: three days that her loaf has to be fitted around.
import icons { Icon }
import ./baking
import ./bench
import ./days { Day }
import ./journal { Entry }
import ./wording { absence_times, time_and_day }

table memory(day: Day) -> Str {
  :lunch  => "When Jo was coming, the cat lost its place by the boiler. Twice in one morning, and it never forgave her."
  :market => "She’d put it in with the milk as we went out, and it didn’t see daylight until we were home. Then she’d shape it, and find it somewhere warm."
  :picnic => "It slept twelve hours next to the butter. She shaped it in her dressing gown, and let it wake up by the boiler."
}

pub view Diary() {
  <section class="diary" id="diary" tabindex="-1" aria-label="Len’s diary">
    <header>
      <h2>"Len’s diary"</h2>
      if baking.day is not none {
        <button type="button" class="ghost small" on.click={put_aside()}>
          <Icon name={icons.x}/>"Put the day aside"
        </button>
      }
    </header>
    <p class="muted">
      "Choose a day, and fit her loaf around it. Len is needed all through a Mix, Fold, Shape or Bake, and when a Rest ends."
    </p>
    <div class="days">
      for day in Day.all { <DayPage day={day} met_by={baking.ticks[Int(day)]}/> }
    </div>
    if baking.is_diary_done {
      <p class="last-word">
        "Len shuts the diary. “Forty-six years, and I thought it just turned up,” he says. “She fitted it all round me, and never let on.” Then he opens it again at Saturday, and writes: bread."
      </p>
    }
  </section>
}

// An ending points on to the diary.
pub view ToTheDiary() {
  if not baking.is_diary_open { return }

  <p class="onward">
    if baking.is_diary_done {
      "All three days are ticked, and Len has a last word in "
    } else if baking.is_day_met {
      "He ticks it off. There’s more to do in "
    } else {
      "Ida had to fit it around the day, though. Len has three such days in "
    }
    <button type="button" class="link" on.click={turn_to_the_diary()}>"his diary"</button>"."
  </p>
}

fn turn_to_the_diary() {
  Window.focus("diary")
  Window.scroll_to("diary")
}

// The button goes with the day, so the focus needs somewhere to be.
fn put_aside() {
  baking.choose(none)
  turn_to_the_diary()
}

view DayPage(day: Day, met_by: Entry?) {
  live is_chosen = baking.day == day

  <article class="day day-{day.name}" class.chosen={@is_chosen}>
    <h3>
      <button
        type="button"
        aria-pressed={@is_chosen}
        on.click={baking.choose(if @is_chosen { none } else { day })}
      >
        {day.title}
      </button>
    </h3>
    <dl>
      <dt>"Kitchens"</dt>
      <dd>{day.pair.kitchens().map(kitchen => kitchen.title).join(" · ")}</dd>
      <dt>"He starts"</dt>
      <dd>{time_and_day(day.start)}</dd>
      <dt>"He’s away"</dt>
      <dd>{day.absence().map(away => absence_times(away)) else "never"}</dd>
      <dt>"Wanted by"</dt>
      <dd>{time_and_day(day.deadline)}</dd>
    </dl>
    <p class="hint">"“{memory(day)}”"</p>
    if met_by is some(entry) {
      <footer>
        <b class="tick"><Icon name={icons.check}/>"Met by bake {entry.number}"</b>
        <button
          type="button"
          class="small"
          aria-label="Lay out again for {day.title}"
          on.click={bench.lay_out_again(entry.cards)}
        >
          "Lay out again"
        </button>
      </footer>
    }
  </article>
}
