// Waiting for a sign. There's no time limit here, so "never" really does mean never.
import ./dough { Dough }
import ./kitchens { Kitchen }
import ./recipe { Sign, Work }
import ./signs { shows }

// The dough after this many minutes of the same work.
pub spec fn later(dough: Dough, work: Work, kitchen: Kitchen, minutes: Int) -> Dough {
  if minutes <= 0 { return dough }
  later(dough, work, kitchen, minutes - 1).minute_later(work, kitchen)
}

pub fn carry_on(start: Dough, work: Work, kitchen: Kitchen, minutes: Size) -> Dough {
  claim result == later(start, work, kitchen, minutes)
  claim result.bowl == start.bowl and result.is_baked == start.is_baked

  var dough = start
  for minute in 0..minutes {
    invariant dough == later(start, work, kitchen, minute)

    dough = dough.minute_later(work, kitchen)
  }

  dough
}

// Returns the first minute at which the dough shows the sign, or none if it never will.
pub fn minutes_until(sign: Sign, start: Dough, work: Work, kitchen: Kitchen) -> Size? {
  claim if result is some(minutes) {
    shows(later(start, work, kitchen, minutes), sign)
      and every earlier in 0..minutes { not shows(later(start, work, kitchen, earlier), sign) }
  }

  claim if result is none {
    every minutes: Int { not shows(later(start, work, kitchen, minutes), sign) }
  }

  claim terminates

  var dough = start, waited: Size = 0
  while not shows(dough, sign) {
    invariant dough == later(start, work, kitchen, waited)
    invariant every earlier in 0..waited { not shows(later(start, work, kitchen, earlier), sign) }
    decreases dough.change_left(work, kitchen)

    next = dough.minute_later(work, kitchen)
    if next == dough {
      prove every minutes: Int { not shows(later(start, work, kitchen, minutes), sign) } by {
        stays_settled(start, work, kitchen, waited, minutes)
      }

      return none
    }

    dough = next
    waited += 1
  }

  waited
}

// A dough that one minute leaves unchanged is never changed again.
pub proof fn stays_settled(
  start: Dough,
  work: Work,
  kitchen: Kitchen,
  settled_at: Size,
  minutes: Int,
) {
  spec settled = later(start, work, kitchen, settled_at)

  require settled.minute_later(work, kitchen) == settled

  claim if minutes >= settled_at { later(start, work, kitchen, minutes) == settled }

  if minutes > settled_at { stays_settled(start, work, kitchen, settled_at, minutes - 1) }
}
