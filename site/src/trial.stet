// A trial is one recipe followed in one kitchen, and what Len made of the loaf.
import ./blame { fell_for_good, largest_lasting_rise, last_missed_chance, lost_for_good }
import ./dough { Dough }
import ./effort { gain_from, left_undone }
import ./fairness {
  contributed, did_harm, fell_short, has_fault, is_a_bystander, is_fair, is_in_order,
  is_no_scapegoat, jobs_agree, only_paused, undid_a_fold,
}
import ./faults { Aspect, Fault, faults_in }
import ./gauges { Gauge }
import ./kitchens { Kitchen, Pair }
import ./ranking { cost_of, cost_the_most, is_a_lapse, is_in_view, is_most_to_blame, outranks }
import ./recipe { Card, can_be_followed, find_snag }
import ./stages { Stage, follow, loaf_of }

// A Rest that's no longer than this takes little strength, so it's the last card to be blamed.
const pause_minutes = 20

// `at` is the position of the step that contributed to the fault.
pub data Criticism { fault: Fault, at: Int }

pub type Trial {
  pub readonly kitchen: Kitchen,
  pub readonly stages: List<Stage>,
  pub readonly criticisms: List<Criticism>,
}
  claim every criticism in @criticisms {
    has_fault(loaf_of(@stages), criticism.fault)
      and contributed(@stages, criticism.at, criticism.fault, @kitchen)
  }
  claim every criticism in @criticisms { is_fair(@stages, criticism.at, criticism.fault, @kitchen) }
  claim every criticism in @criticisms {
    is_no_scapegoat(@stages, criticism.at, criticism.fault, @kitchen)
  }
  claim every criticism in @criticisms {
    is_most_to_blame(@stages, criticism.at, criticism.fault, @kitchen)
  }
  // No fault is passed over.
  claim every fault: Fault {
    not has_fault(loaf_of(@stages), fault) or @criticisms.any(it => it.fault == fault)
  }
  // They're in the order of the table of faults, which has causes before their symptoms.
  claim every later in 0..@criticisms.size {
    every earlier in 0..later {
      Int(@criticisms[earlier].fault) < Int(@criticisms[later].fault)
    }
  }

// Returns none for cards that can't be followed.
pub fn try_out(cards: [Card], kitchen: Kitchen) -> Trial? {
  claim (result is not none) == can_be_followed(cards)
  claim terminates
  claim if result is some(trial) {
    trial.kitchen == kitchen and trial.stages == follow(cards, kitchen)
  }

  if find_snag(cards) is not none { return none }
  stages = follow(cards, kitchen)
  proof fairness.following_keeps_order(cards, kitchen, stages)
  faults = faults_in(loaf_of(stages))
  criticisms = faults.map(fault => Criticism { fault, at: culprit(stages, fault, kitchen) })
  Trial { kitchen, stages, criticisms }
}

pub fn Trial.loaf(self) -> Dough { loaf_of(@stages) }

// Len mentions the first fault of each aspect, and only praises an aspect that has none.
pub fn Trial.criticism_of(self, aspect: Aspect) -> Criticism? {
  claim (result is none) == is_as_remembered(loaf_of(@stages), aspect)
  claim if result is some(shown) {
    @criticisms.has(shown) and shown.fault.aspect == aspect and every fault: Fault {
      if fault.aspect == aspect and has_fault(loaf_of(@stages), fault) {
        Int(shown.fault) <= Int(fault)
      }
    }
  }

  @criticisms.first_where(criticism => criticism.fault.aspect == aspect)
}

pub fn Trial.aspects_right(self) -> Int {
  claim result == Aspect.all.count(aspect => is_as_remembered(loaf_of(@stages), aspect))

  Aspect.all.count(aspect => @criticism_of(aspect) is none)
}

pub fn Trial.has_stalled(self) -> Bool {
  claim result == any stage in @stages { stage.is_stalled }

  @stages.any(stage => stage.is_stalled)
}

// A good loaf from a recipe that can't be followed to the letter is only luck.
pub fn Trial.is_her_loaf(self) -> Bool {
  spec every_sign_came = every stage in @stages { not stage.is_stalled }
  claim result
    == (every_sign_came and every fault: Fault { not has_fault(loaf_of(@stages), fault) })

  // Len never turns a loaf down without saying why, or accepts one that he has criticized.
  claim result == (every_sign_came and every aspect: Aspect { @criticism_of(aspect) is none })

  @criticisms.is_empty() and not @has_stalled()
}

pub fn makes_a_win(cards: [Card]) -> Bool {
  claim result
    == (can_be_followed(cards)
      and comes_out_right(cards, :january)
      and comes_out_right(cards, :august))

  Pair.home.kitchens().all(kitchen => try_out(cards, kitchen) is some(it) and it.is_her_loaf())
}

spec fn comes_out_right(cards: [Card], kitchen: Kitchen) -> Bool {
  stages = follow(cards, kitchen)
  (every stage in stages { not stage.is_stalled })
    and every fault: Fault { not has_fault(loaf_of(stages), fault) }
}

pub spec fn is_as_remembered(loaf: Dough, aspect: Aspect) -> Bool {
  every fault: Fault {
    if fault.aspect == aspect { not has_fault(loaf, fault) }
  }
}

fn culprit(stages: [Stage], fault: Fault, kitchen: Kitchen) -> Int {
  require stages.any(is_baking) and fault.is_in(loaf_of(stages))
  proved require is_in_order(stages)
  claim contributed(stages, result, fault, kitchen)
  claim is_fair(stages, result, fault, kitchen)
  claim is_no_scapegoat(stages, result, fault, kitchen)
  claim is_most_to_blame(stages, result, fault, kitchen)

  levels = readings(stages, fault.gauge)
  :at_least(least) = fault.limit else return largest_lasting_rise(levels)
  proof jobs_agree(stages, fault.gauge)
  if costliest_lapse(stages, fault.gauge, least, kitchen) is some(at) { return at }

  had_the_job = stages.map(stage => fault.gauge.is_job_of(stage))
  if last_missed_chance(levels, least, had_the_job) is some(at) { return at }
  stages.find_where(is_baking) else panic("every recipe that's followed has a Bake card")
}

// Finds the step that cost the loaf most, looking back as far as the last one that left some of its
// job undone or spoiled a dough that had enough. A loss that made no difference to the loaf ranks
// lowest, and then a mere pause. Returns none if every step did its best.
fn costliest_lapse(stages: [Stage], gauge: Gauge, least: Int, kitchen: Kitchen) -> Int? {
  require gauge.read(loaf_of(stages)) < least
  claim if result is some(at) {
    0 <= at < stages.size and is_a_lapse(stages, at, gauge, least, kitchen)
  } else {
    every at in 0..stages.size { not fell_short(stages, at, gauge, least, kitchen) }
  }

  claim if result is some(at) and not did_harm(stages, at, gauge, least, kitchen) {
    every other in 0..stages.size { not did_harm(stages, other, gauge, least, kitchen) }
  }

  claim if result is some(at) { not is_a_bystander(stages, at, gauge, least, kitchen) }
  claim if result is some(at) { cost_the_most(stages, at, gauge, least, kitchen) }

  levels = readings(stages, gauge)
  var worst: Int? = none, worst_rank = (false, false, 0)
  for at in reverse 0..stages.size {
    // Nothing has ended the search yet, and `worst` outranks every step that it has passed.
    invariant is_in_view(stages, at - 1, gauge, least, kitchen)
    invariant if worst is some(found) {
      at <= found < stages.size
        and is_a_lapse(stages, found, gauge, least, kitchen)
        and worst_rank.0 == did_harm(stages, found, gauge, least, kitchen)
        and worst_rank.1 != only_paused(stages, found, gauge)
        and worst_rank.2 == cost_of(stages, found, gauge, least, kitchen)
        and every other in at..stages.size { outranks(stages, found, other, gauge, least, kitchen) }
    }

    // If there has been no lapse so far, the dough can't have had enough.
    invariant if worst is none {
      worst_rank == (false, false, 0) and every other in at..stages.size {
        not is_a_lapse(stages, other, gauge, least, kitchen) and levels[other + 1] < least
      }
    }

    undone = left_undone(stages, at, gauge, least, kitchen)
    taken = if fell_for_good(levels, at, least) { levels[at] - levels[at + 1] } else { 0 }
    is_harmful = undone > 0
      or is_late_flour(stages, at, gauge, least)
      or (taken > 0 and gain_from(stages[at].before, stages, at, gauge, kitchen) > 0)
    is_rest = stages[at].card.work is :rest(_)
    is_pause = gauge == :strength and is_rest and stages[at].minutes <= pause_minutes
    rank = (is_harmful, not is_pause, max(undone, taken))
    if (is_harmful or taken > 0) and rank > worst_rank { (worst, worst_rank) = (at, rank) }

    // Every rest slackens a dough a little, and the steps before it have to allow for that.
    spoiled_it = is_harmful and levels[at] >= least and not is_rest
    if undone > 0 or spoiled_it { break }
  }

  worst
}

// The readings can hide what flour takes from a folded dough, since its card goes on to knead it.
pub fn is_late_flour(stages: [Stage], at: Int, gauge: Gauge, least: Int) -> Bool {
  require 0 <= at < stages.size
  claim result == undid_a_fold(stages, at, gauge, least)

  gauge == :strength
    and stages[at].card.work.portion().flour > 0
    and stages[..at].any(stage => stage.card.work is :fold)
    and stages[at..].all(stage => gauge.read(stage.after) < least)
}

// The gauge's reading in the empty bowl, and then after each step.
fn readings(stages: [Stage], gauge: Gauge) -> List<Int> {
  claim result == fairness.levels(stages, gauge)

  List.filled_by(stages.size + 1, at => if at == 0 { 0 } else { gauge.read(stages[at - 1].after) })
}

fn is_baking(stage: Stage) -> Bool { stage.card.work is :bake(_, _) }
