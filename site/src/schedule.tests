import ./dough { Dough }
import ./helpers { chilled, for_lunch, for_market, for_picnic, moved, never_tripled, timed }
import ./recipe { Work, her_way }
import ./stages { follow }
import ./weights { Portion }
import ./wording { time_and_day, time_taken }

// For each of the day's kitchens: when it ends, the steps that clash, and how late it is.
fn outline(cards: [Card], day: Day) -> List<Text> {
  day.pair.kitchens().map(kitchen => {
    stages = follow(cards, kitchen)
    slots = slots_for(stages, day)
    var words = time_and_day(slots[slots.size - 1].end)
    for at, slot in slots {
      if slot.is_clash { words += " !{at + 1}" }
    }

    if lateness(stages, day) is some(late) {
      words += ", {time_taken(late.minutes)} late for step {late.at + 1}"
    }

    words
  })
}

test "her way is late for lunch in January, and clashes on the other days" {
  expect slots_for(follow(her_way, :january), :lunch).map(it => time_and_day(it.end)).join(" ")
    == "07:08 07:28 07:31 11:51 11:55 14:37 15:02 15:21 16:27"
  expect outline(her_way, :lunch) == ["16:27, 3 h 27 min late for step 4", "12:17"]
  expect outline(her_way, :market) == ["17:27 !4 !5", "13:17 !4 !5 !6 !7 !8"]
  expect outline(her_way, :picnic)[0] == "00:10 next day !6 !7 !8 !9"
  expect outline(her_way, :picnic)[1].ends_with("next day !4 !5 !6 !7 !8 !9")
}

test "on the minute is in time, and a minute more is late" {
  expect outline(for_lunch(), :lunch) == ["12:50", "11:45"]
  expect outline(timed(for_lunch(), [(8, 20), (9, 75)]), :lunch)[0] == "13:00"
  expect outline(timed(for_lunch(), [(1, 10), (9, 75)]), :lunch)[0]
    == "13:01, 1 min late for step 4"
}

test "Len is there at the minute that he leaves, and at the minute that he's back" {
  slots = slots_for(follow(for_market(), each(:january, :august)), :market)
  expect time_and_day(slots[2].end) == "09:00" and time_and_day(slots[3].end) == "13:00"
  expect outline(for_market(), :market) == ["17:24", "17:00"]
  expect outline(timed(for_market(), [(3, 10)]), :market).map(it => it.cut(' ').1) == ["!3", "!3"]
}

test "the hours that Len is in bed don't count against a step" {
  expect time_and_day(slots_for(follow(for_picnic(), :flat), :picnic)[3].end) == "06:31 next day"
  expect outline(for_picnic(), :picnic) == ["10:23 next day", "11:36 next day"]
  slower = moved(for_picnic(), 6, :counter)
  expect outline(slower, :picnic)
    == ["11:21 next day", "13:55 next day, 1 h 55 min late for step 6"]
  slots = slots_for(follow(slower, :cottage), :picnic)
  expect slots[3].minutes_at_home(:picnic) == 210 and slots[5].minutes_at_home(:picnic) == 315
}

test "a loaf can fit the day without being hers" {
  expect fits(follow(timed(chilled(300), [(9, 10)]), each(:january, :august)), :market)
}

test "a step whose sign never comes ends when Len gives up" {
  slots = slots_for(follow(never_tripled(), each(:january, :august)), :lunch)
  expect time_and_day(slots[3].end) == "15:31"
  expect outline(never_tripled(), :lunch)
    == ["17:35, 4 h 35 min late for step 4", "18:14, 5 h 14 min late for step 4"]
}

fn lasting(steps: [(Work, Size)]) -> List<Stage> {
  steps.map(((work, minutes)) => Stage {
    card: Card { id: 0, work, ending: :clock(1) },
    before: Dough {},
    after: Dough {},
    minutes,
    is_stalled: false,
  })
}

test "a step that takes no time clashes only while he's away" {
  (wait, is_clash) = each<(Size, Bool)>((60, false), (61, true), (299, true), (300, false))
  stages = lasting([(:rest(:counter), wait), (each<Work>(:fold, :rest(:fridge)), 0)])
  expect slots_for(stages, :market)[1].is_clash == is_clash
}

test "he's only away once, and a tie for the longest step goes to the later" {
  stages = lasting([(:rest(:fridge), 1440), (:shape, 90), (:rest(:fridge), 1200), (:fold, 1)])
  expect first_clash(stages, :market) is none
  expect lateness(stages, :market) == Lateness { minutes: 2731 - 660, at: 2 }
  expect fits([], each(Day.all))
}

// A step lasts some half hours, give or take a minute, so that it often ends as he comes or goes.
type HalfHours = Int where 0 <= it <= 12
type Nudge = Int where -1 <= it <= 1
data Drawn { kind: u8, half_hours: HalfHours, nudge: Nudge }

test "the schedule agrees with living through the day a minute at a time" (drawn: List<Drawn>) {
  (day, start, leaves, back, deadline) = each(
    (Day.lunch, 420, 0, 0, 780),
    (Day.market, 480, 540, 780, 1140),
    (Day.picnic, 1080, 1320, 1830, 2160),
  )
  works: List<Work> = [:rest(:fridge), :mix(Portion {}, :tap), :fold, :shape, :bake(230, true)]
  stages = lasting(drawn.map(it => (works[it.kind % 5], max(it.half_hours * 30 + it.nudge, 0))))
  var now = start, expected = List<Slot>(), counted = List<(Int, Int)>()
  for at, stage in stages {
    began = copy now
    var is_clash = false, at_home = 0
    for _ in 0..stage.minutes {
      if leaves < now < back and stage.card.work is not :rest(_) { is_clash = true }
      if now < leaves or now >= back { at_home += 1 }
      now += 1
    }

    is_clash = is_clash or leaves < now < back
    needed_from = if stage.card.work is :rest(_) { now } else { began }
    expected.push(Slot { card: stage.card, start: began, needed_from, end: now, is_clash })
    counted.push((at_home, at))
  }

  expect slots_for(stages, day) == expected
  expect lateness(stages, day).map(it => (it.minutes, it.at))
    == if now > deadline { counted.max().map(it => (now - deadline, it.1)) } else { none }
  expect fits(stages, day) == (now <= deadline and expected.all(it => not it.is_clash))
}
