import test_tabs { BrowserTab, css, open_tab }
import ../helpers { heading, import_files, move_by_backup, open_with }
import ../rules/helpers as rules { file }
import ../rules/vocabulary { Vocabulary }

with test_tabs

test "putting a switch in a group ends its clashes with that group's other contexts" {
  var all = rules.desk()
  for context in [rules.meeting, rules.browser] { rules.add(edit all, "send it", context) }
  tab = open_with(all)
  expect heading(tab) == "1 clash"
  tab.click(css(".name", text: "Meeting"))
  tab.click("Edit context")
  tab.type("Group", " App")
  expect tab.is_visible(
    "It’s never active together with Editor or Browser, so their commands can’t clash."
  )
  tab.click("Save")
  expect heading(tab) == "No clashes"
}

test "a group is the same whether its accent is typed as one character or two" {
  var all = rules.desk()
  all.contexts[rules.browser].group = "fen\u{ea}tre"
  for context in [rules.meeting, rules.browser] { rules.add(edit all, "send it", context) }
  tab = open_with(all)
  tab.click(css(".name", text: "Meeting"))
  tab.click("Edit context")
  tab.type("Group", "fene\u{302}tre")
  expect tab.is_visible("It’s never active together with Browser, so their commands can’t clash.")
  tab.click("Save")
  expect heading(tab) == "No clashes"
}

test "the editor names the contexts that a language takes turns with under other parents" {
  var all = rules.desk()
  all.contexts[rules.python].group = "code.language"
  tab = open_with(all)
  tab.click("New context")
  tab.type("Name", "Rust")
  tab.type("Group", "code.language")
  expect tab.is_visible(
    "It’s never active together with Editor › Python, so their commands can’t clash."
  )
  tab.type("Name", "python")
  expect tab.is_visible("No neighbor is in the group “code.language” yet.")
}

test "a new context starts inside the chosen one, and needs a name of its own" {
  tab = open_with(rules.desk())
  tab.click(css(".name", text: "Editor"))
  tab.click("New context")
  tab.type("Name", "python")
  tab.click("Save")
  expect tab.texts(css(".problem")) == ["“Python” is already in Editor."]
  tab.type("Name", "Go")
  tab.click("Save")
  expect tab.is_visible("Editor › Go: 0 commands, said in 0 ways")
}

test "a context can't be moved into itself, and Everywhere can't be edited" {
  tab = open_with(rules.desk())
  expect tab.is_disabled("Edit context")
  tab.click(css(".name", text: "Editor"))
  tab.click("Edit context")
  expect tab.texts(css("dialog option")) == ["Everywhere", "Browser", "Meeting"]
}

test "deleting a context asks first, counts what goes with it, and can be undone" {
  tab = open_tab("/")
  tab.click(css(".name", text: "Browser"))
  tab.click("Edit context")
  tab.click("Delete")
  expect tab.is_visible("This deletes all that’s inside it, including 17 commands.")
  tab.click("Delete the context")
  expect heading(tab) == "4 clashes, 3 guesses" and tab.count(css("dialog")) == 0
  tab.click("Undo")
  expect tab.is_visible("Mail")
}

test "a new context's group follows Inside until it's edited" {
  tab = open_tab("/")
  tab.click("New context")
  expect tab.value("Group") == "app"
  tab.type("Inside", "Editor")
  expect tab.value("Group") == "language"
  tab.type("Inside", "Terminal")
  expect tab.value("Group") == ""
  tab.type("Group", "mode")
  tab.type("Inside", "Editor")
  expect tab.value("Group") == "mode"
  tab.type("Group", "")
  tab.type("Inside", "Everywhere")
  expect tab.value("Group") == ""
}

test "Escape asks about a new context's group only once it has been changed" {
  tab = open_tab("/")
  tab.click("New context")
  tab.press("escape")
  expect tab.count(css("dialog")) == 0
  tab.click("New context")
  tab.type("Group", "")
  tab.press_in("Cancel", "escape")
  expect tab.is_visible("Discard what you’ve typed?")
}

test "editing a context leaves its group alone, even if it's moved" {
  tab = open_with(rules.desk())
  (name, group) = each(("Meeting", ""), ("Browser", "app"))
  tab.click(css(".name", text: name))
  tab.click("Edit context")
  expect tab.value("Group") == group
  tab.type("Inside", "Editor")
  tab.click("Save")
  tab.reload()
  tab.click(css(".name", text: name))
  tab.click("Edit context")
  expect tab.value("Group") == group
}

fn add_with_tab_close(tab: BrowserTab, name: Str, is_switch: Bool = false) {
  tab.click(css(".name", text: "Everywhere"))
  tab.click("New context")
  tab.type("Name", name)
  if is_switch { tab.type("Group", "") }
  tab.click("Save")
  tab.click("New command")
  tab.type("Phrase", "tab close")
  tab.click("Save")
  tab.click(css(".name", text: "Everywhere"))
}

test "new applications take turns, and one whose group is cleared is a switch" {
  set_time_limit(2m)
  tab = open_tab("/")
  tab.click("Start your own")
  for name in ["Firefox", "Slack"] { add_with_tab_close(tab, name) }
  expect heading(tab) == "No clashes" and tab.is_visible("Everywhere: 2 commands, said in 2 ways")
  add_with_tab_close(tab, "Meeting", is_switch: true)
  expect tab.texts(css(".clash header p")) == [
    "Two commands answer to this, in Firefox + Meeting.",
    "Two commands answer to this, in Slack + Meeting.",
  ]
}

// Opens the editor on the context with this label, and changes just its name.
fn type_name(tab: BrowserTab, label: Str, name: Str) {
  tab.click(css("aside .tag", text: label))
  tab.click("Edit context")
  tab.type("Name", name)
}

test "a system that's been renamed still clashes with its namesake, after a reload and in a backup" {
  tab = open_with(Vocabulary())
  import_files(tab, [file("a.talon", "os: mac / - / save: x")])
  type_name(tab, "ab", "macOS")
  tab.click("Save")
  import_files(tab, [
    file("b.talon", "app: vscode / os: mac / - / save: y"),
    file("c.talon", "app: vscode / os: linux / - / save: z"),
  ])
  expect tab.texts(css(".clash .effect")) == ["x · macOS", "y · vscode › mac"]
  tab.reload()
  expect heading(tab) == "1 clash"

  other = move_by_backup(tab)
  expect other.texts(css(".clash .effect")) == ["x · macOS", "y · vscode › mac"]
}

test "renaming a language leaves its rivals and its deliberate clash as they were" {
  tab = open_with(Vocabulary())
  import_files(tab, [
    file("a.talon", "code.language: cpp / - / state if: x"),
    file("b.talon", "app: vscode / code.language: cpp / - / state if: y"),
    file("c.talon", "app: vscode / code.language: rust / - / state if: z"),
  ])
  tab.click("It’s deliberate")
  type_name(tab, "ab", each("C++", "rust"))
  expect tab.is_visible(
    "It’s never active together with vscode › rust, so their commands can’t clash."
  )
  tab.click("Save")
  expect heading(tab) == "No clashes" and tab.is_visible("Deliberate 1")
}
