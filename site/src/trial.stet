// A trial is one recipe followed in one kitchen, and what Len made of the loaf.
import ./blame { culprit }
import ./dough { Dough }
import ./fairness { contributed, has_fault, is_fair, is_no_scapegoat }
import ./faults { Aspect, Fault, faults_in }
import ./kitchens { Kitchen, Pair }
import ./ranking { is_most_to_blame }
import ./recipe { Card, can_be_followed, find_snag }
import ./stages { Stage, follow, loaf_of }

// `at` is the position of the step that contributed to the fault.
pub data Criticism { fault: Fault, at: Int }

pub type Trial {
  pub readonly kitchen: Kitchen,
  pub readonly stages: List<Stage>,
  pub readonly criticisms: List<Criticism>,
}
  claim every criticism in @criticisms {
    has_fault(loaf_of(@stages), criticism.fault)
      and contributed(@stages, criticism.at, criticism.fault, @kitchen)
  }
  claim every criticism in @criticisms { is_fair(@stages, criticism.at, criticism.fault, @kitchen) }
  claim every criticism in @criticisms {
    is_no_scapegoat(@stages, criticism.at, criticism.fault, @kitchen)
  }
  claim every criticism in @criticisms {
    is_most_to_blame(@stages, criticism.at, criticism.fault, @kitchen)
  }
  // No fault is passed over.
  claim every fault: Fault {
    not has_fault(loaf_of(@stages), fault) or @criticisms.any(it => it.fault == fault)
  }
  // They're in the order of the table of faults, which has causes before their symptoms.
  claim every later in 0..@criticisms.size {
    every earlier in 0..later {
      Int(@criticisms[earlier].fault) < Int(@criticisms[later].fault)
    }
  }

// Returns none for cards that can't be followed.
pub fn try_out(cards: [Card], kitchen: Kitchen) -> Trial? {
  claim (result is not none) == can_be_followed(cards)
  claim terminates
  claim if result is some(trial) {
    trial.kitchen == kitchen and trial.stages == follow(cards, kitchen)
  }

  if find_snag(cards) is not none { return none }
  stages = follow(cards, kitchen)
  proof fairness.following_keeps_order(cards, kitchen, stages)
  faults = faults_in(loaf_of(stages))
  criticisms = faults.map(fault => Criticism { fault, at: culprit(stages, fault, kitchen) })
  Trial { kitchen, stages, criticisms }
}

pub fn Trial.loaf(self) -> Dough { loaf_of(@stages) }

// Len mentions the first fault of each aspect, and only praises an aspect that has none.
pub fn Trial.criticism_of(self, aspect: Aspect) -> Criticism? {
  claim (result is none) == is_as_remembered(loaf_of(@stages), aspect)
  claim if result is some(shown) {
    @criticisms.has(shown) and shown.fault.aspect == aspect and every fault: Fault {
      if fault.aspect == aspect and has_fault(loaf_of(@stages), fault) {
        Int(shown.fault) <= Int(fault)
      }
    }
  }

  @criticisms.first_where(criticism => criticism.fault.aspect == aspect)
}

pub fn Trial.aspects_right(self) -> Int {
  claim result == Aspect.all.count(aspect => is_as_remembered(loaf_of(@stages), aspect))

  Aspect.all.count(aspect => @criticism_of(aspect) is none)
}

pub fn Trial.has_stalled(self) -> Bool {
  claim result == any stage in @stages { stage.is_stalled }

  @stages.any(stage => stage.is_stalled)
}

// A good loaf from a recipe that can't be followed to the letter is only luck.
pub fn Trial.is_her_loaf(self) -> Bool {
  spec every_sign_came = every stage in @stages { not stage.is_stalled }
  claim result
    == (every_sign_came and every fault: Fault { not has_fault(loaf_of(@stages), fault) })

  // Len never turns a loaf down without saying why, or accepts one that he has criticized.
  claim result == (every_sign_came and every aspect: Aspect { @criticism_of(aspect) is none })

  @criticisms.is_empty() and not @has_stalled()
}

// It asks for each trial as it needs it, so a caller can hand over one that it already has.
pub fn makes_a_win(trial_in: fn(Kitchen) -> Trial?) -> Bool {
  Pair.home.kitchens().all(kitchen => trial_in(kitchen) is some(it) and it.is_her_loaf())
}

pub proof fn a_win_takes_both_seasons(cards: [Card]) {
  claim if makes_a_win(kitchen => try_out(cards, kitchen)) returns wins {
    wins
      == (can_be_followed(cards)
        and comes_out_right(cards, :january)
        and comes_out_right(cards, :august))
  }
}

spec fn comes_out_right(cards: [Card], kitchen: Kitchen) -> Bool {
  stages = follow(cards, kitchen)
  (every stage in stages { not stage.is_stalled })
    and every fault: Fault { not has_fault(loaf_of(stages), fault) }
}

pub spec fn is_as_remembered(loaf: Dough, aspect: Aspect) -> Bool {
  every fault: Fault {
    if fault.aspect == aspect { not has_fault(loaf, fault) }
  }
}
