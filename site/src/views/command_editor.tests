import test_tabs { css, open_tab }
import ../helpers { heading, open_with }
import ../rules/helpers as rules
import ../rules/vocabulary { Vocabulary }

with test_tabs

test "a new command's expansions and clashes show as it's typed, and follow its context" {
  var all = rules.desk()
  rules.add(edit all, "tab ten", rules.python)
  tab = open_with(all)
  tab.click("New command")
  tab.type("Phrase", `Tab [{number}]`)
  tab.type("Action", `alt-{number}`)
  expect tab.texts(css(".chips li"))
    == ["tab alt-", "tab one alt-1", "tab two alt-2", "tab ten alt-10"]
  expect tab.texts(css("dialog h3")) == ["Said in 4 ways", "1 clash"]
  expect tab.texts(css("dialog .words")) == ["tab ten"]

  tab.type("Active in", "Browser")
  expect tab.texts(css("dialog h3")) == ["Said in 4 ways", "No clashes"]
  tab.click("Save")
  tab.click("Commands")
  expect tab.texts(css("tbody tr:last-of-type td"))[..5]
    == ["ah", `tab [{number}]`, `alt-{number}`, "Browser", "4"]
}

test "a phrase with a mistake isn't saved, and Cancel leaves nothing behind" {
  tab = open_with(rules.desk())
  tab.click("New command")
  tab.type("Phrase", `go {color}`)
  tab.click("Save")
  expect tab.texts(css(".problem")) == ["There’s no word list called “color”."]
  tab.click("Cancel")
  expect tab.is_disabled("Undo")
  tab.click("New command")
  expect tab.value("Phrase") == ""
}

test "a mark survives a save that changes nothing, and lapses at one that does" {
  tab = open_tab("/")
  tab.click("Deliberate 2")
  tab.click("Edit at")
  expect tab.texts(css("dialog h3"))[1] == "No clashes"
  tab.click("Save")
  expect heading(tab) == "7 clashes, 4 guesses" and tab.is_disabled("Undo")

  tab.click("Edit at")
  tab.type("Action", "ctrl-insert")
  expect tab.texts(css("dialog h3"))[1] == "1 clash"
  tab.click("Save")
  expect heading(tab) == "8 clashes, 4 guesses"
  expect tab.is_visible("Saved the command. 1 deliberate clash is open again.")
  tab.click("Undo")
  expect heading(tab) == "7 clashes, 4 guesses"
}

test "a command that another tab deletes isn't brought back by saving it" {
  (tab, other) = (open_tab("/"), open_tab("/"))
  tab.click("Edit ds")
  other.click("Edit ds")
  other.click("Delete")
  tab.click("Save")
  expect tab.texts(css(".problem")) == ["That command has been deleted."]
  expect heading(other) == "6 clashes, 4 guesses"
}

test "the editor shows a phrase's two readings as it's typed" {
  tab = open_with(rules.lines_and_columns())
  tab.click("New command")
  tab.type("Phrase", `jump {n} [{n}]`)
  expect tab.texts(css("dialog h3"))[1] == "1 clash"
  expect tab.texts(css("dialog .words")) == ["jump twenty one"]
  tab.type("Phrase", `jump {n} [by {n}]`)
  expect tab.texts(css("dialog h3"))[1] == "No clashes"
}

test "a typed phrase can have anchors at its ends, and nowhere else" {
  tab = open_with(rules.desk())
  tab.click("New command")
  tab.type("Phrase", "go ^home")
  tab.click("Save")
  expect tab.texts(css(".problem")) == ["A “^” can only be at the very start."]
  tab.type("Phrase", "^go home$")
  tab.click("Save")
  tab.reload()
  tab.click("Commands")
  expect tab.texts(css("tbody .spoken")) == ["^go home$"]
}

test "an action keeps its line breaks, in the editor and in the table" {
  var all = rules.desk()
  rules.add(edit all, "save", action: "key(ctrl-k)\nkey(s)")
  tab = open_with(all)
  tab.click("Commands")
  tab.click("Edit ag")
  expect tab.value("Action") == "key(ctrl-k)\nkey(s)"
  tab.type("Action", "one\ntwo\nthree")
  tab.click("Save")
  expect tab.bounding_box(css("tbody code")).height > 36.0
  tab.click("Edit ag")
  expect tab.value("Action") == "one\ntwo\nthree"
}

test "the editor shows six clashes, and says where the others will be" {
  var all = Vocabulary()
  for _ in 0..8 { rules.add(edit all, "go") }
  tab = open_with(all)
  tab.click("New command")
  tab.type("Phrase", "go")
  expect tab.texts(css("dialog h3"))[1] == "8 clashes" and tab.count(css("dialog .clash")) == 6
  expect tab.is_visible("The other 2 will be under Clashes once this is saved.")
}
