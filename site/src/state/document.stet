// The shop that's open. Every change goes through here, so each one is saved and can be undone.
import page { StorageArea }
import storage
import extra/undo
import ../rules/example { example_shop }
import ../rules/shop { Shop }

pub const key = "shop"

var history = undo.History<Shop>.new()

// This area outlasts a crash of the browser. Undo would erase what another tab has just done, so
// its change clears the history.
live saved = storage.slot(
  key,
  example_shop(),
  from_text: Shop.from_json,
  area: :unsent,
  on.outside_change: @history.clear(),
)

// Earlier versions of the page saved the shop here. It stands in until the next change.
live earlier = storage.slot(key, example_shop(), from_text: Shop.from_json)
live has_saved = @saved.found is not none or @saved.is_unreadable

pub live shop = if @has_saved { @saved.value } else { @earlier.value }
pub live is_unreadable = if @has_saved { @saved.is_unreadable } else { @earlier.is_unreadable }
pub live is_unsaved = @saved.has_failed
pub live can_undo = @history.can_undo()
pub live can_redo = @history.can_redo()

pub fn change<E>(make_change: fn(edit Shop) fails E) fails E {
  var next = copy @shop
  make_change(edit next)
  if next == @shop { return }

  @history.record(@shop)
  @saved.set(next)
}

pub fn step_back() {
  var next = copy @shop
  if @history.undo(edit next) { @saved.set(next) }
}

pub fn step_forward() {
  var next = copy @shop
  if @history.redo(edit next) { @saved.set(next) }
}

// The shop on the screen is saved in its place, or an older one would stand in.
pub fn erase_unreadable(area: StorageArea) {
  shown = copy @shop
  _ = Storage.set(area, key, none)
  if area == :unsent { @saved.set(shown) }
}
