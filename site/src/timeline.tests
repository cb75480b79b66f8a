import ./recipe { Card }
import ./stages { follow }

test "the playback of each step ends just as the step did" (cards: List<Card>, kitchen: Kitchen) {
  stages = follow(cards, kitchen)
  frames = frames_of(stages, kitchen)
  expect frames.size == cards.size * frames_a_step
  var elapsed = 0
  for at, stage in stages {
    elapsed += stage.minutes
    last = frames[(at + 1) * frames_a_step - 1]
    expect last
      == Frame { at, work: cards[at].work, minute: stage.minutes, elapsed, dough: stage.after }
  }
}
