// The saved shops that couldn't be read. Each is kept until the owner discards it.
import browser
import page { StorageArea }
import storage
import widgets/dialog
import ../rules/shop { Shop }
import ./document

// A slot won't save over such a text until there's a copy under this key, or under it with ".2",
// ".3" and so on. That's also where earlier versions of the page left them.
const copy_key = "{document.key}.unread"

const areas = [StorageArea.unsent, :local]

pub var texts = List<Text>()

live other_tabs = storage.watch(document.key, on.outside_change: take_stock())

task open { take_stock() }

// A save may come upon damage that this tab hadn't heard of.
task follow_saves {
  restart on document.shop

  for text in copies() { note(text) }
}

fn note(text: Str) {
  if not @texts.has(text) { @texts.push(text) }
}

fn take_stock() {
  @texts.clear()
  for text in copies() { note(text) }
  for area in areas {
    text = unreadable_shop(area) else continue
    if not @texts.has(text) { copy_aside(area, text) }
    note(text)
  }
}

fn unreadable_shop(area: StorageArea) -> Text? {
  text = try Storage.get(area, document.key)
  if Shop.from_json(text) is none { text } else { none }
}

fn copy_keys(area: StorageArea) -> List<Text> {
  Storage.keys(area).filter(key => key.starts_with(copy_key))
}

fn copies() -> List<Text> {
  areas.flat_map(area => copy_keys(area).filter_map(key => Storage.get(area, key)))
}

// Doesn't wait for the next save, since whatever damaged the shop may write over it again. If
// there's no room for a copy, the text stays where it is.
fn copy_aside(area: StorageArea, text: Str) {
  var key: Text = copy_key, number = 1
  while Storage.get(area, key) is not none {
    number += 1
    key = "{copy_key}.{number}"
  }

  _ = Storage.set(area, key, text)
}

pub fn download(text: Str) { Files.download(File([text], "unreadable-shop.txt")) }

pub action ask_to_discard(text: Text) {
  skip if running

  detail = "Undo can't bring it back, so download it first if you may want it."
  question = "Discard the text that couldn't be read?"
  if await dialog.confirm(question, detail: detail, accept: "Discard", is_destructive: true) {
    discard(text)
  }
}

pub fn discard(text: Str) {
  for area in areas {
    for key in copy_keys(area) {
      if Storage.get(area, key) == text { _ = Storage.set(area, key, none) }
    }

    if unreadable_shop(area) == text { document.erase_unreadable(area) }
  }

  take_stock()
}
