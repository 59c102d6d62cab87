import test_tabs { BrowserTab, css, open_tab }
import ./helpers { open_with, spell }
import ./rules/helpers as rules

with test_tabs

const outdated = "Another tab has changed this since you opened it."

// A row by its label as it's spelled, one of its editor's fields, and something to type there.
data Field { label: Text, name: Text, typed: Text }

const phrase_field = Field { label: "a g", name: "Phrase", typed: "zap" }
const action_field = Field { label: "a g", name: "Action", typed: "ctrl-s" }
const active_in_field = Field { label: "a g", name: "Active in", typed: "Browser" }
const context_name = Field { label: "a e", name: "Name", typed: "Call" }
const context_parent = Field { label: "a e", name: "Inside", typed: "Browser" }
const list_name = Field { label: "a f", name: "Name", typed: "count" }
const list_entries = Field { label: "a f", name: "Entries", typed: "six: 6" }

fn open_desk() -> BrowserTab {
  var all = rules.desk()
  rules.add(edit all, "save")
  open_with(all)
}

fn fill_in(tab: BrowserTab, field: Field) {
  spell(tab, "{field.label} shift+e")
  tab.type(field.name, field.typed)
}

test "every editor asks before it replaces another tab's version of its row" {
  set_time_limit(4m)
  (tab, other) = (open_desk(), open_tab("/"))
  (ours, theirs) = each(
    (phrase_field, action_field),
    (action_field, active_in_field),
    (active_in_field, phrase_field),
    (context_name, context_parent),
    (context_parent, context_name),
    (list_name, list_entries),
    (list_entries, list_name),
  )
  fill_in(tab, ours)
  fill_in(other, theirs)
  other.click("Save")
  stored = other.stored(:local, "register")
  expect tab.is_visible(outdated)

  tab.click("Save")
  tab.click("Go back")
  expect tab.stored(:local, "register") == stored
  tab.click("Save")
  tab.click("Replace it")
  expect tab.stored(:local, "register") != stored and tab.count(css("dialog")) == 0
}

test "an editor doesn't ask about another tab's change to some other row" {
  set_time_limit(2m)
  (tab, other) = (open_desk(), open_tab("/"))
  (ours, theirs) =
    each((phrase_field, context_name), (context_name, list_name), (list_name, phrase_field))
  fill_in(tab, ours)
  fill_in(other, theirs)
  other.click("Save")
  expect not tab.is_visible(outdated)
  tab.click("Save")
  stored = tab.stored(:local, "register") else ""
  expect stored.contains(ours.typed) and stored.contains(theirs.typed)
}

// Undo takes the counter of ids back too, so the next command gets the same label.
test "an editor asks before it replaces a new command that has taken its row's label" {
  (tab, other) = (open_with(rules.desk()), open_tab("/"))
  for said in ["save", "precious"] {
    other.click("New command")
    other.type("Phrase", said)
    other.click("Save")
    if said == "save" {
      fill_in(tab, action_field)
      other.click("Undo")
    }
  }

  tab.click("Save")
  expect (tab.stored(:local, "register") else "").contains("precious")
}

const context_group = Field { label: "a e", name: "Group", typed: "app" }

// Types in one of the fields that hold work of the person's own, and returns its name.
fn start_typing(tab: BrowserTab) -> Text {
  field = each(
    some(phrase_field),
    some(action_field),
    some(active_in_field),
    some(context_name),
    some(context_parent),
    some(context_group),
    some(list_name),
    some(list_entries),
    none,
  ) else {
    tab.press("shift+p")
    tab.type(css("textarea"), "raise hand")
    return css("textarea")
  }

  fill_in(tab, field)
  field.name
}

test "whatever has been typed in a dialog, Escape and a reload both ask before it's lost" {
  set_time_limit(4m)
  tab = open_desk()
  field = start_typing(tab)
  typed = tab.value(field)
  tab.press_in("Cancel", "escape")
  expect tab.is_visible("Discard what you’ve typed?")
  tab.press("escape")
  expect tab.value(field) == typed
  tab.reload()
  expect tab.browser_messages() == ["Leave site?"]
}

test "a dialog that's untouched, saved, canceled or discarded leaves nothing to ask about" {
  set_time_limit(2m)
  tab = open_desk()
  match each(0..4) {
    0 => spell(tab, each("shift+n", "shift+x", "shift+l", "shift+p") + " escape")
    1 => spell(tab, each("a e", "a f", "a g") + " shift+e escape")
    2 => {
      fill_in(tab, list_entries)
      tab.click(each("Save", "Cancel"))
    }
    else => {
      fill_in(tab, list_entries)
      tab.press("escape")
      tab.click("Discard")
    }
  }

  expect tab.count(css("dialog")) == 0
  tab.reload()
  expect tab.browser_messages() == []
}
