// The shop that's open. Every change goes through here, so each one is saved and can be undone.
import storage
import extra/undo
import ../rules/example { example_shop }
import ../rules/shop { Shop }
import ./saves

pub const undo_steps = 1000

// How this tab's shop stands with the browser's.
type Status =
  | saved
  // The last save failed, and this text was stored then. The slot keeps this tab's shop and stops
  // hearing the others, so their saves are noticed by comparing with that text.
  | unsaved(stored: Text?)
  // Another tab has saved since. This tab's shop stays here until the owner chooses which to keep.
  | clashing(own: Shop)

var status = Status.saved
var history = undo.History<Shop>.new(max_steps: undo_steps)

// The saved shops that couldn't be read. Each is kept until the owner discards it.
pub var unreadable_texts = List<Text>()

// Undo would erase what another tab has just done, so its change clears the history.
live current = storage.slot(
  saves.key,
  example_shop(),
  from_text: Shop.from_json,
  area: saves.current_area,
  on.outside_change: @history.clear(),
)

// What an earlier version of the page saved stands in until the next change.
live earlier =
  storage.slot(saves.key, example_shop(), from_text: Shop.from_json, area: saves.earlier_area)

live has_current = @current.found is not none or @current.is_unreadable

live other_tabs = storage.watch(saves.key, on.outside_change: hear_other_tab())

pub live shop = match @status {
  :clashing(own) => own
  else => if @has_current { @current.value } else { @earlier.value }
}

pub live is_unreadable = if @has_current { @current.is_unreadable } else { @earlier.is_unreadable }
pub live is_unsaved = @status is not :saved
pub live has_clash = @status is :clashing(_)
pub live can_undo = @history.can_undo()
pub live can_redo = @history.can_redo()

// Only `write` sets the slot, so the status never falls behind it.
tested claim @is_unsaved == @current.has_failed

task open { @unreadable_texts = saves.gather_unreadable() }

// A save may come upon damage that this tab hadn't heard of.
task follow_saves {
  restart on @shop

  for text in saves.copies() {
    if not @unreadable_texts.has(text) { @unreadable_texts.push(text) }
  }
}

pub fn change<E>(make_change: fn(edit Shop) fails E) fails E {
  revise(next => {
    make_change(edit next)
    if next == @shop { return false }
    @history.record(@shop)
    true
  })
}

pub fn step_back() { revise(next => @history.undo(edit next)) }
pub fn step_forward() { revise(next => @history.redo(edit next)) }

pub fn keep_this_tabs_shop() { write(copy @shop) }

// If the other tab's shop has been erased or damaged since, this tab's is the only one left.
pub fn keep_other_tabs_shop() {
  @history.clear()
  write(Shop.from_json(saves.current_text() else "") else copy @shop)
}

// The shop on the screen is saved in the text's place, or an older one would stand in.
pub fn discard_unreadable(text: Str) {
  shown = copy @shop
  if saves.erase_unreadable(text) { save(shown) }
  @unreadable_texts = saves.gather_unreadable()
}

// `step` edits a copy of the shop, and says whether to save that. A tab can miss the news of
// another's save, so it looks first.
fn revise<E>(step: fn(edit Shop) -> Bool fails E) fails E {
  catch_up()
  var next = copy @shop
  if step(edit next) { save(next) }
}

fn hear_other_tab() {
  catch_up()
  @unreadable_texts = saves.gather_unreadable()
}

fn catch_up() {
  match @status {
    :saved => @current.read_again()
    :unsaved(stored) => if has_other_shop_than(stored) { @status = :clashing(@shop) }
    :clashing(_) => {}
  }
}

fn has_other_shop_than(stored: Text?) -> Bool {
  text = saves.current_text() else return false
  text != stored and Shop.from_json(text) is not none
}

fn save(next: Shop) {
  if @has_clash { @status = :clashing(next) } else { write(next) }
}

// Saves over whatever is there, and so ends a clash.
fn write(next: Shop) {
  @current.set(next)
  @status = if @current.has_failed { :unsaved(saves.current_text()) } else { :saved }
}
