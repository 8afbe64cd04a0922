import test_tabs { BrowserTab, css, open_tab, role }

with test_tabs

const question = "Discard your changes?"

fn open_form(opener: Str) -> BrowserTab {
  tab = open_tab("/")
  for target in ["Products", opener] { tab.click(target) }
  tab
}

test "Escape asks before it drops a form's changes" {
  tab = open_form(each("Add offer", "Edit Jam"))
  tab.type("Name", "Half done")
  tab.press("escape")
  expect tab.is_visible(question)
  tab.click("Keep editing")
  expect tab.value("Name") == "Half done" and tab.is_focused("Name")

  tab.press("escape")
  tab.click("Discard")
  expect tab.count(css("dialog")) == 0 and tab.is_disabled("Undo")
}

test "an unchanged form closes at once, and so does Cancel" {
  opener = each("Add offer", "Edit Big basket", "Add product", "Edit Jam")
  tab = open_form(opener)
  tab.press("escape")
  expect tab.count(css("dialog")) == 0

  tab.click(opener)
  name = tab.value("Name")
  for text in ["Half done", name] { tab.type("Name", text) }
  tab.press("escape")
  expect tab.count(css("dialog")) == 0

  tab.click(opener)
  tab.type("Name", "Half done")
  tab.click("Cancel")
  expect tab.count(css("dialog")) == 0 and tab.is_disabled("Undo")
}

test "Escape closes the suggestions first, and no number of them drops what's typed" {
  (opener, field) = each(("Add offer", "Except"), ("Add product", "Category"))
  tab = open_form(opener)
  tab.type(role(:field, field), "Pan")
  tab.press("escape")
  expect tab.count(role(:option)) == 0
  for _ in 0..4 {
    expect not tab.is_visible(question)
    tab.press("escape")
    expect tab.is_visible(question)
    tab.press("escape")
    expect tab.value(role(:field, field)) == "Pan" and tab.count(css("dialog.editor[open]")) == 1
  }
}

test "text that isn't a number is a change too" {
  tab = open_form("Add product")
  tab.type("Your cost ($)", "3.5O")
  tab.press("escape")
  tab.click("Keep editing")
  expect tab.value("Your cost ($)") == "3.5O"
}

test "the browser asks before it leaves a form that has changes, and only then" {
  opener = each("Add offer", "Edit Big basket", "Add product", "Edit Jam")
  tab = open_tab("/")
  for target in ["Products", opener] { tab.click(target) }
  tab.reload()
  expect tab.browser_messages().is_empty()

  for target in ["Products", opener] { tab.click(target) }
  tab.type("Name", "Half done")
  tab.reload()
  expect tab.browser_messages() == ["Leave site?"]
}

test "a form's advice goes as soon as something is typed" {
  (opener, name, saver, advice) = each(
    ("Edit Jam", "honey", "Save product", "Another product has that name."),
    ("Edit Big basket", "", "Save offer", "Give the offer a name."),
  )
  tab = open_form(opener)
  tab.type("Name", name)
  tab.click(saver)
  expect tab.is_visible(advice)
  tab.type("Name", "Something new")
  expect not tab.is_visible(advice) and tab.is_visible(saver)
}
