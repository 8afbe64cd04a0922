// The texts that the browser holds for the shop, and where it holds them.
import page { StorageArea }
import ../rules/shop { Shop }

pub const key = "shop"

// This area outlasts a crash of the browser.
pub const current_area = StorageArea.unsent

// Earlier versions of the page saved the shop here.
pub const earlier_area = StorageArea.local

const areas = [current_area, earlier_area]

// A slot won't save over a text that it can't read until there's a copy under this key, or under it
// with ".2", ".3" and so on. That's also where earlier versions of the page left them.
const copy_key = "{key}.unread"

pub fn current_text() -> Text? { Storage.get(current_area, key) }

// The unreadable texts that have been copied aside, each once.
pub fn copies() -> List<Text> {
  texts = areas.flat_map(area => copy_keys(area).filter_map(it => Storage.get(area, it)))
  Set.of(texts).keys()
}

// Returns every text that can't be read. Each is copied aside now and not at the next save, since
// whatever damaged the shop may write over it again.
pub fn gather_unreadable() -> List<Text> {
  var texts = copies()
  for area in areas {
    text = unreadable_in(area) else continue
    if texts.has(text) { continue }
    copy_aside(area, text)
    texts.push(text)
  }

  texts
}

// Erases the text and its copies. Returns whether it stood in the current shop's place.
pub fn erase_unreadable(text: Str) -> Bool {
  var was_current = false
  for area in areas {
    for copied in copy_keys(area) {
      if Storage.get(area, copied) == text { _ = Storage.set(area, copied, none) }
    }

    if unreadable_in(area) != text { continue }
    _ = Storage.set(area, key, none)
    if area == current_area { was_current = true }
  }

  was_current
}

fn unreadable_in(area: StorageArea) -> Text? {
  text = try Storage.get(area, key)
  if Shop.from_json(text) is none { text } else { none }
}

fn copy_keys(area: StorageArea) -> List<Text> {
  Storage.keys(area).filter(it => it.starts_with(copy_key))
}

// If there's no room for a copy, the text just stays where it is.
fn copy_aside(area: StorageArea, text: Str) {
  var free_key: Text = copy_key, number = 1
  while Storage.get(area, free_key) is not none {
    number += 1
    free_key = "{copy_key}.{number}"
  }

  _ = Storage.set(area, free_key, text)
}
