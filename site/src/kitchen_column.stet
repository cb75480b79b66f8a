// One kitchen: the bake as it goes along there, and then the loaf.
import ./baking
import ./chart { Chart }
import ./days { hour }
import ./dough { Dough }
import ./faults { Aspect }
import ./kitchens { Kitchen }
import ./scene { Scene }
import ./sheet { kind_of }
import ./sliced_loaf { SlicedLoaf }
import ./stages { Stage, total_minutes }
import ./timeline { Frame, frames_of }
import ./timetable { Timekeeping, Timetable }
import ./trial { Trial }
import ./verdict { Stalls }
import ./wording { conditions, time_taken }

// With no day chosen, a bake begins at seven in the morning.
const usual_start = 7 * hour

pub view KitchenColumn(kitchen: Kitchen) {
  live trial = baking.trials.first_where(it => it.kitchen == kitchen)
  live frames = @trial.map(it => frames_of(it.stages, kitchen)) else []
  live now = @frames.get(baking.playhead)

  <article class="kitchen in-{kitchen.name}">
    <h3>"{kitchen.title} " <small>{conditions(kitchen)}</small></h3>
    <Scene
      kitchen={kitchen}
      work={@now?.work}
      dough={@now?.dough else Dough {}}
      time={(baking.day?.start else usual_start) + (@now?.elapsed else 0)}
      is_playing={baking.is_playing}
    />
    if @trial is some(trial) and @now is some(now) {
      <Progress stage={trial.stages[now.at]} now={now}/>
      <Chart
        stages={trial.stages}
        frames={@frames[..=baking.playhead]}
        span={baking.longest_minutes}
      />
      if not baking.is_playing {
        if baking.day is some(day) {
          <div class="on-the-day">
            <Timetable trial={trial} day={day} longest_minutes={baking.longest_minutes}/>
            <Timekeeping trial={trial} day={day}/>
          </div>
        }
        <Outcome trial={trial}/>
      }
    }
  </article>
}

view Progress(stage: Stage, now: Frame) {
  live kind = kind_of(stage.card.work)

  <p class="progress kind-{@kind.name}">
    <span class="step-number">{now.at + 1}</span>
    <span class="doing">
      <b>"{@kind.label} "</b>
      match stage.card.ending {
        :clock(_) => "by the clock"
        :sign(sign) => "until {sign.label}"
      }
    </span>
    <b class="so-far">
      if stage.is_stalled and now.minute == stage.minutes {
        "never"
      } else {
        {time_taken(now.minute)}
      }
    </b>
  </p>
}

view Outcome(trial: Trial) {
  live loaf = trial.loaf()

  <div class="outcome">
    <SlicedLoaf trial={trial}/>
    <p class="score">
      if trial.is_her_loaf() {
        "Her loaf"
      } else {
        "{trial.aspects_right()} of {Aspect.all.size} as he remembers"
      }
      ", in {time_taken(total_minutes(trial.stages))}"
    </p>
    <p class="weight">
      "{@loaf.bowl.total()} g of dough − {@loaf.steam_grams()} g of steam = {@loaf.grams()} g"
    </p>
    <Stalls trial={trial}/>
  </div>
}
