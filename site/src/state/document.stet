// The shop that's open. Every change goes through here, so each one is saved and can be undone.
import storage
import extra/undo
import ../rules/example { example_shop }
import ../rules/shop { Shop }

var history = undo.History<Shop>.new()

// Undo would erase what another tab has just done, so its change clears the history.
live saved = storage.slot(
  "shop",
  example_shop(),
  from_text: Shop.from_json,
  on.outside_change: @history.clear(),
)

pub live shop = @saved.value
pub live is_unreadable = @saved.is_unreadable
pub live can_undo = @history.can_undo()
pub live can_redo = @history.can_redo()

pub fn change<E>(make_change: fn(edit Shop) fails E) fails E {
  var next = copy @shop
  make_change(edit next)
  if next == @shop { return }

  @history.record(@shop)
  @saved.set(next)
}

pub fn step_back() {
  var next = copy @shop
  if @history.undo(edit next) { @saved.set(next) }
}

pub fn step_forward() {
  var next = copy @shop
  if @history.redo(edit next) { @saved.set(next) }
}
