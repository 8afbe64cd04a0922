// The shop that's open. Every change goes through here, so each one is saved and can be undone.
import page { StorageArea }
import storage
import extra/undo
import ../rules/example { example_shop }
import ../rules/shop { Shop }

pub const key = "shop"
pub const undo_steps = 1000

var history = undo.History<Shop>.new(max_steps: undo_steps)

// This area outlasts a crash of the browser. Undo would erase what another tab has just done, so
// its change clears the history.
live saved = storage.slot(
  key,
  example_shop(),
  from_text: Shop.from_json,
  area: :unsent,
  on.outside_change: @history.clear(),
)

// Earlier versions of the page saved the shop here. It stands in until the next change.
live earlier = storage.slot(key, example_shop(), from_text: Shop.from_json)
live has_saved = @saved.found is not none or @saved.is_unreadable

// Once a save has failed, the slot keeps this tab's shop and stops hearing the others. So their
// saves are noticed by comparing with the text that was stored then.
var stored_at_failure: Text? = none
live other_tabs = storage.watch(key, on.outside_change: catch_up())

// This tab's shop, if it was unsaved when another tab saved. It stays here until the owner chooses.
var held: Shop? = none

pub live shop = @held else if @has_saved { @saved.value } else { @earlier.value }
pub live is_unreadable = if @has_saved { @saved.is_unreadable } else { @earlier.is_unreadable }
pub live is_unsaved = @saved.has_failed
pub live has_clash = @held is not none
pub live can_undo = @history.can_undo()
pub live can_redo = @history.can_redo()

pub fn change<E>(make_change: fn(edit Shop) fails E) fails E {
  catch_up()
  var next = copy @shop
  make_change(edit next)
  if next == @shop { return }

  @history.record(@shop)
  save(next)
}

pub fn step_back() {
  catch_up()
  var next = copy @shop
  if @history.undo(edit next) { save(next) }
}

pub fn step_forward() {
  catch_up()
  var next = copy @shop
  if @history.redo(edit next) { save(next) }
}

pub fn keep_this_tabs_shop() { settle_on(copy @shop) }

// If the other tab's shop has been erased or damaged since, this tab's is the only one left.
pub fn keep_other_tabs_shop() {
  @history.clear()
  settle_on(Shop.from_json(stored_text() else "") else copy @shop)
}

// The shop on the screen is saved in its place, or an older one would stand in.
pub fn erase_unreadable(area: StorageArea) {
  shown = copy @shop
  _ = Storage.set(area, key, none)
  if area == :unsent { save(shown) }
}

fn stored_text() -> Text? { Storage.get(:unsent, key) }

// This comes before each change too, since a tab can miss the news of a save.
fn catch_up() {
  if not @is_unsaved { return @saved.read_again() }
  if @has_clash { return }

  text = stored_text() else return
  if text != @stored_at_failure and Shop.from_json(text) is not none { @held = copy @shop }
}

fn settle_on(chosen: Shop) {
  @held = none
  save(chosen)
}

fn save(next: Shop) {
  if @has_clash {
    @held = next
    return
  }

  @saved.set(next)
  if @is_unsaved { @stored_at_failure = stored_text() }
}
