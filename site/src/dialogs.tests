import test_tabs { BrowserTab, css, open_tab }
import ./helpers { open_with }
import ./rules/helpers as rules

with test_tabs

const outdated = "Another tab has changed this since you opened it."

// A row by its label, one of its editor's fields, and something to type there.
data Field { label: Text, name: Text, typed: Text }

const phrase_field = Field { label: "ag", name: "Phrase", typed: "zap" }
const action_field = Field { label: "ag", name: "Action", typed: "ctrl-s" }
const place_field = Field { label: "ag", name: "Active in", typed: "Browser" }
const context_name = Field { label: "ae", name: "Name", typed: "Call" }
const context_parent = Field { label: "ae", name: "Inside", typed: "Browser" }
const list_name = Field { label: "af", name: "Name", typed: "count" }
const list_entries = Field { label: "af", name: "Entries", typed: "six: 6" }

fn open_desk() -> BrowserTab {
  var all = rules.desk()
  rules.add(edit all, "save")
  open_with(all)
}

fn fill_in(tab: BrowserTab, field: Field) {
  for letter in field.label.chars { tab.press("{letter}") }
  tab.press("shift+e")
  tab.type(field.name, field.typed)
}

test "every editor asks before it replaces another tab's version of its row" {
  set_time_limit(2m)
  (tab, other) = (open_desk(), open_tab("/"))
  (ours, theirs) = each(
    (phrase_field, action_field),
    (action_field, place_field),
    (place_field, phrase_field),
    (context_name, context_parent),
    (context_parent, context_name),
    (list_name, list_entries),
    (list_entries, list_name),
  )
  fill_in(tab, ours)
  fill_in(other, theirs)
  other.click("Save")
  stored = other.stored(:local, "register")
  expect tab.is_visible(outdated)

  tab.click("Save")
  tab.click("Go back")
  expect tab.stored(:local, "register") == stored
  tab.click("Save")
  tab.click("Replace it")
  expect tab.stored(:local, "register") != stored and tab.count(css("dialog")) == 0
}

test "an editor doesn't ask about another tab's change to some other row" {
  (tab, other) = (open_desk(), open_tab("/"))
  (ours, theirs) =
    each((phrase_field, context_name), (context_name, list_name), (list_name, phrase_field))
  fill_in(tab, ours)
  fill_in(other, theirs)
  other.click("Save")
  expect not tab.is_visible(outdated)
  tab.click("Save")
  stored = tab.stored(:local, "register") else ""
  expect stored.contains(ours.typed) and stored.contains(theirs.typed)
}

// Undo takes the counter of ids back too, so the next command gets the same label.
test "an editor asks before it replaces a new command that has taken its row's label" {
  (tab, other) = (open_with(rules.desk()), open_tab("/"))
  for said in ["save", "precious"] {
    other.click("New command")
    other.type("Phrase", said)
    other.click("Save")
    if said == "save" {
      fill_in(tab, action_field)
      other.click("Undo")
    }
  }

  tab.click("Save")
  expect (tab.stored(:local, "register") else "").contains("precious")
}
