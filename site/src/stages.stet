// Following a recipe in one kitchen. Each card leaves a stage, which records what it did.
import ./dough { Dough }
import ./kitchens { Kitchen }
import ./recipe { Card, Work, adds_up }
import ./signs { shows }
import ./waiting { carry_on, later, minutes_until }

// `is_stalled` means that the card's sign would never have come, so the baker gave up on it.
pub data Stage { card: Card, before: Dough, after: Dough, minutes: Size, is_stalled: Bool }

// How long Len keeps on at a stalled step. A sign that will come is waited for, however late it is.
table patience(work: Work) -> Size {
  :mix(_, _)      => 20
  :fold or :shape => 10
  :rest(_)        => 8 * 60
  :bake(_, _)     => 60
}

pub spec fn during(card: Card, before: Dough, kitchen: Kitchen, minute: Int) -> Dough {
  later(before.begin(card.work, kitchen), card.work, kitchen, minute)
}

// What it means for a stage to have done as its card says.
pub spec fn Stage.obeys_its_card(self, kitchen: Kitchen) -> Bool {
  @after == during(@card, @before, kitchen, @minutes) and match @card.ending {
    :clock(minutes) => @minutes == minutes and not @is_stalled
    :sign(sign) if @is_stalled => @gave_up_on_time()
      and every minute: Int { not shows(during(@card, @before, kitchen, minute), sign) }
    :sign(sign) => shows(@after, sign)
      and every minute in 0..@minutes { not shows(during(@card, @before, kitchen, minute), sign) }
  }
}

// These are the times that README.md gives. They're apart from `patience`, which is held to them.
spec fn Stage.gave_up_on_time(self) -> Bool {
  match @card.work {
    :mix(_, _) => @minutes == 20
    :fold | :shape => @minutes == 10
    :rest(_) => @minutes == 480
    :bake(_, _) => @minutes == 60
  }
}

fn follow_card(card: Card, before: Dough, kitchen: Kitchen) -> Stage {
  claim result.card == card and result.before == before
  claim result.obeys_its_card(kitchen)
  claim result.after.bowl == before.bowl.plus(card.work.portion())
  claim result.after.is_baked == (before.is_baked or card.work is :bake(_, _))

  start = before.begin(card.work, kitchen)
  end: Size? = match card.ending {
    :clock(minutes) => minutes
    :sign(sign) => minutes_until(sign, start, card.work, kitchen)
  }

  minutes = end else patience(card.work)
  after = carry_on(start, card.work, kitchen, minutes)
  Stage { card, before, after, minutes, is_stalled: end is none }
}

pub fn follow(cards: [Card], kitchen: Kitchen) -> List<Stage> {
  claim result.size == cards.size
  claim every at, stage in result { stage.card == cards[at] and stage.obeys_its_card(kitchen) }
  claim is_unbroken(result)
  claim adds_up(loaf_of(result).bowl, cards)
  claim every stage in result {
    stage.after.bowl.flour == stage.before.bowl.flour + stage.card.work.portion().flour
      and stage.after.is_baked == (stage.before.is_baked or stage.card.work is :bake(_, _))
  }

  claim terminates

  var stages = List<Stage>()
  for at, card in cards {
    invariant adds_up(loaf_of(stages).bowl, cards[..at])

    stages.push(follow_card(card, loaf_of(stages), kitchen))
  }

  stages
}

// The first stage starts with an empty bowl, and each of the others where the last left off.
pub spec fn is_unbroken(stages: [Stage]) -> Bool {
  every at, stage in stages {
    stage.before == if at == 0 { Dough {} } else { stages[at - 1].after }
  }
}

pub fn loaf_of(stages: [Stage]) -> Dough {
  claim if stages.size > 0 { result == stages[stages.size - 1].after }

  stages.last()?.after else Dough {}
}

pub fn total_minutes(stages: [Stage]) -> Int { stages.sum(stage => stage.minutes) }
