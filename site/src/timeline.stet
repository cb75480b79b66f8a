// The dough partway through a recipe, for playing a bake back and for charting it.
import ./dough { Dough }
import ./kitchens { Kitchen }
import ./recipe { Work }
import ./stages { Stage, total_minutes }
import ./waiting { carry_on }

// Every step gets the same number of frames, so that the kitchens go through the cards together.
pub const frames_a_step = 30

// `at` is the step's position. `minute` counts from its start, and `elapsed` from the recipe's.
pub data Frame { at: Int, work: Work, minute: Int, elapsed: Int, dough: Dough }

// Each step's last frame is its end.
pub fn frames_of(stages: [Stage], kitchen: Kitchen) -> List<Frame> {
  var frames = List<Frame>()
  for at, stage in stages {
    (work, began) = (stage.card.work, total_minutes(stages[..at]))
    var dough = stage.before.begin(work, kitchen), reached = 0
    for frame in 0..frames_a_step {
      minute = stage.minutes * frame / (frames_a_step - 1)
      dough = carry_on(dough, work, kitchen, minute - reached)
      reached = minute
      frames.push(Frame { at, work, minute, elapsed: began + minute, dough })
    }
  }

  frames
}
