// The ending. Once the loaf is hers in both seasons, Len writes the player's recipe out afresh.
import icons { Icon }
import widgets/dialog
import ./baking
import ./days { Day }
import ./diary { ToTheDiary }
import ./recipe { Card, totals }
import ./timetable { Timetable }
import ./weights { Ingredient }
import ./wording { instruction }

pub view Homecoming(cards: [Card]) {
  <section class="found" aria-label="Her loaf">
    <p>
      "Len cuts the heel off and eats it standing up, by the window. He doesn’t say anything for a while."
    </p>
    <p class="said">"“There you are,” he says."</p>
    <WriteOut cards={cards} day={none}/>
    <ToTheDiary/>
  </section>
}

table sigh(day: Day) -> Str {
  :lunch  => "“Come in, love. It’s just cool enough to cut.”"
  :market => "“So that’s how we got to the market.”"
  :picnic => "“A night’s sleep, and sandwiches.”"
}

pub view DayMet(cards: [Card], day: Day) {
  <section class="found day-met" aria-label="The day is met">
    <p class="said">{sigh(day)}</p>
    <WriteOut cards={cards} day={day}/>
    <ToTheDiary/>
  </section>
}

view WriteOut(cards: [Card], day: Day?) {
  var is_reading = false

  <button type="button" class="primary" on.click={@is_reading = true}>
    <Icon name={icons.pen_line}/>"Write it out on a clean card"
  </button>
  if @is_reading {
    <FairCopy cards={cards} day={day} on.close={@is_reading = false}/>
  }
}

view FairCopy(cards: [Card], day: Day?, on.close) {
  live bowl = totals(cards)

  <dialog.Dialog class="fair-copy light" aria-label="Ida’s Saturday loaf" on.close={on.close()}>
    <h2>"Ida’s Saturday loaf"</h2>
    // This card is taller than the window, and would open at its foot if a button had the focus.
    if day is some(chosen) {
      <h3 class="occasion" tabindex="-1" autofocus>{chosen.title}</h3>
    }
    <p class="needs">{Ingredient.all.map(it => "{@bowl.grams(it)} g {it.name}").join(" · ")}</p>
    <ol>
      for card in cards { <li>{instruction(card)}</li> }
    </ol>
    if day is some(chosen) {
      <div class="timetables">
        for trial in baking.trials key trial.kitchen {
          <div>
            <h4>{trial.kitchen.title}</h4>
            <Timetable trial={trial} day={chosen} longest_minutes={baking.longest_minutes}/>
          </div>
        }
      </div>
    }
    <p class="signed">
      "For our Jo. It takes as long as it takes. Keep this one away from the teapot. Dad x"
    </p>
    <footer>
      <button type="button" on.click={Window.print()}><Icon name={icons.printer}/>"Print"</button>
      <button type="button" class="primary" on.click={on.close()}>"Close"</button>
    </footer>
  </dialog.Dialog>
}
