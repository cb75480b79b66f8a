// The recipe that's being worked on. It's saved at every change, and changes can be undone.
import storage
import extra/sortable
import extra/undo
import ./baking
import ./recipe { Card, first_guess }
import ./scaling { Refusal, scale }
import ./sheet { Kind, Sheet }

const first_sheet = Sheet { cards: first_guess, next_id: first_guess.size + 1 }

var history = undo.History<List<Card>>.new()
live saved = storage.slot("recipe", first_sheet, on.outside_change: @history.clear())

pub live laid_out = @saved.value
pub live cards = @laid_out.cards
pub live can_undo = @history.can_undo()
pub live can_redo = @history.can_redo()

// A tab that was frozen may have missed another's changes, and mustn't save over them.
fn newest() -> Sheet {
  @saved.read_again()
  @laid_out
}

fn change(make_change: fn(edit Sheet)) {
  var changed = newest()
  make_change(edit changed)
  if changed == @laid_out { return }
  @history.record(@cards)
  @saved.set(changed)
}

pub fn add(kind: Kind, after_id: Int?) {
  var added: Int? = none
  change(it => added = it.add(kind, after_id, baking.baked_cards))
  if added is some(id) { Window.focus("card-{id}") }
}

pub fn remove(id: Int) { change(it => it.remove(id)) }

pub fn rewrite(card: Card) { change(it => it.rewrite(card)) }

pub fn scale_to(wanted: Int) -> Refusal? {
  var refusal: Refusal? = none
  change(it => refusal = scale(edit it.cards, wanted))
  refusal
}

pub fn move(drop: sortable.Move<Int>) { change(it => drop.apply(edit it.cards, card => card.id)) }

pub fn lay_out(earlier: [Card]) { change(it => it.lay_out(earlier)) }

pub fn lay_out_again(earlier: [Card]) {
  lay_out(earlier)
  Window.scroll_to("recipe")
}

pub fn step_back() {
  var restored = newest()
  if @history.undo(edit restored.cards) { @saved.set(restored) }
}

pub fn step_forward() {
  var restored = newest()
  if @history.redo(edit restored.cards) { @saved.set(restored) }
}
