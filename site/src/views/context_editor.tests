import test_tabs { css, open_tab }
import ../helpers { heading, open_with }
import ../rules/helpers as rules

with test_tabs

test "putting a switch in a group ends its clashes with that group's other contexts" {
  var all = rules.desk()
  for context in [rules.meeting, rules.browser] { rules.add(edit all, "send it", context) }
  tab = open_with(all)
  expect heading(tab) == "1 clash"
  tab.click(css(".name", text: "Meeting"))
  tab.click("Edit context")
  tab.type("Group", " App")
  expect tab.is_visible(
    "It’s never active together with Editor or Browser, so their commands can’t clash."
  )
  tab.click("Save")
  expect heading(tab) == "No clashes"
}

test "a group is the same whether its accent is typed as one character or two" {
  var all = rules.desk()
  all.contexts[rules.browser].group = "fen\u{ea}tre"
  for context in [rules.meeting, rules.browser] { rules.add(edit all, "send it", context) }
  tab = open_with(all)
  tab.click(css(".name", text: "Meeting"))
  tab.click("Edit context")
  tab.type("Group", "fene\u{302}tre")
  expect tab.is_visible("It’s never active together with Browser, so their commands can’t clash.")
  tab.click("Save")
  expect heading(tab) == "No clashes"
}

test "a new context starts inside the chosen one, and needs a name of its own" {
  tab = open_with(rules.desk())
  tab.click(css(".name", text: "Editor"))
  tab.click("New context")
  tab.type("Name", "python")
  tab.click("Save")
  expect tab.texts(css(".problem")) == ["“Python” is already in Editor."]
  tab.type("Name", "Go")
  tab.click("Save")
  expect tab.is_visible("Editor › Go: 0 commands, said in 0 ways")
}

test "a context can't be moved into itself, and Everywhere can't be edited" {
  tab = open_with(rules.desk())
  expect tab.is_disabled("Edit context")
  tab.click(css(".name", text: "Editor"))
  tab.click("Edit context")
  expect tab.texts(css("dialog option")) == ["Everywhere", "Browser", "Meeting"]
}

test "deleting a context asks first, counts what goes with it, and can be undone" {
  tab = open_tab("/")
  tab.click(css(".name", text: "Browser"))
  tab.click("Edit context")
  tab.click("Delete")
  expect tab.is_visible("This deletes all that’s inside it, including 17 commands.")
  tab.click("Delete the context")
  expect heading(tab) == "4 clashes, 3 guesses" and tab.count(css("dialog")) == 0
  tab.click("Undo")
  expect tab.is_visible("Mail")
}
