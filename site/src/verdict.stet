// Len's recollection of each aspect of the loaf, between what the two kitchens made of it.
import icons { Icon }
import ./bench
import ./faults { Aspect }
import ./measurements { evidence, finished_amount }
import ./recipe { Card }
import ./remarks
import ./trial { Trial }
import ./wording { step_name, time_taken }

// With no trials, this shows just what he remembers.
pub view Verdict(trials: [Trial]) {
  <div class="verdict" class.tasted={not trials.is_empty()}>
    <h3>"What Len remembers"</h3>
    for aspect in Aspect.all {
      <section class="aspect aspect-{aspect.name}" aria-label={remarks.title(aspect)}>
        <div class="memory">
          <h4>{remarks.title(aspect)}</h4>
          <blockquote>"“{remarks.recollection(aspect)}”"</blockquote>
        </div>
        for trial in trials key trial.kitchen { <Finding trial={trial} aspect={aspect}/> }
      </section>
    }
  </div>
}

view Finding(trial: Trial, aspect: Aspect) {
  live found = trial.criticism_of(aspect)

  <div class="finding in-{trial.kitchen.name}" class.faulty={@found is not none}>
    <small>{trial.kitchen.title}</small>
    <strong>
      <Icon name={if @found is none { icons.check } else { icons.x }}/>
      {remarks.headline(trial, aspect)}
    </strong>
    <p>{remarks.explanation(trial, aspect)}</p>
    if @found is some(criticism) {
      stage = trial.stages[criticism.at]
      <p class="cause">
        <StepLink at={criticism.at} card={stage.card}/>" {evidence(criticism.fault, stage)}"
      </p>
      if finished_amount(criticism.fault, stage, trial.loaf()) is some(numbers) {
        <p class="finished-amount">{numbers}</p>
      }
    }
  </div>
}

pub view Stalls(trial: Trial) {
  for at, stage in trial.stages key at {
    if stage.is_stalled and stage.card.ending is :sign(sign) {
      <p class="stall">
        <StepLink at={at} card={stage.card}/>
        " waits until {sign.label}, and here that will never happen. Len gave up after {time_taken(stage.minutes)}."
      </p>
    }
  }
}

pub view StepLink(at: Int, card: Card) {
  if bench.laid_out.position_of(card.id) is none {
    "{step_name(at, card)} (since removed),"
  } else {
    <button type="button" class="link" on.click={Window.focus("card-{card.id}")}>
      "{step_name(at, card)},"
    </button>
  }
}
