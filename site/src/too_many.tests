// Registers with more clashes than the page lists.
import json
import test_tabs { BrowserTab, css, role }
import ./helpers { heading, import_files, move_by_backup, open_with }
import ./rules/clash { Key }
import ./rules/helpers as rules { file }
import ./rules/importing { Chosen }
import ./rules/register { Register }
import ./rules/vocabulary { Vocabulary }

with test_tabs

fn alike_files(count: Size) -> List<Chosen> {
  lines = rules.ten_phrases.replace(",", ": x / ") + ": x"
  List.filled_by(count, n => file("{n}.talon", "app.name: App{n} / - / {lines}"))
}

fn open_with_my_own() -> BrowserTab {
  var all = Vocabulary()
  rules.add(edit all, "my own", action: "x")
  open_with(all)
}

fn has_notice(tab: BrowserTab) -> Bool {
  tab.texts(css(".notice strong"))
    == ["There are more than 100,000 clashes, which is too many to list."]
}

test "an import with four million clashes says that there are too many, and can be undone" {
  set_time_limit(2m)
  tab = open_with_my_own()
  import_files(tab, alike_files(100))
  expect heading(tab) == "Too many clashes" and has_notice(tab)
  expect tab.count(css(".clash, .segmented, aside .count")) == 0

  tab.click("Commands")
  expect tab.is_visible("1,001 commands, said in 1,001 ways") and has_notice(tab)
  expect tab.count(css("tbody td", text: "not counted")) == 50
  tab.click("Undo")
  expect tab.texts(css("tbody .spoken")) == ["my own"] and not tab.is_visible("not counted")
  tab.click(role(:tab, "Clashes"))
  expect heading(tab) == "No clashes" and not has_notice(tab)
}

test "91,588 clashes are all listed" {
  set_time_limit(2m)
  tab = open_with_my_own()
  import_files(tab, alike_files(28))
  expect heading(tab) == "91,588 clashes" and not has_notice(tab)
}

test "a saved register with too many clashes opens, and can be edited and backed up" {
  set_time_limit(3m)
  tab = open_with(rules.crowd(100))
  expect heading(tab) == "Too many clashes"

  tab.click("Commands")
  tab.click("Edit ac")
  expect tab.texts(css("dialog h3")) == ["Said in 1 way", "20,099 clashes"]
  tab.type("Phrase", "z")
  tab.click("Save")
  tab.click(css(".name", text: "App 1"))
  tab.click("Edit context")
  tab.click("Delete")
  tab.click("Delete the context")

  other = move_by_backup(tab)
  expect heading(other) == "Too many clashes"
  other.click("Commands")
  expect other.is_visible("990 commands, said in 990 ways")
  expect other.texts(css("tbody .spoken"))[0] == "z"
}

test "an edit says which marks it ended, even with too many clashes to list" {
  set_time_limit(2m)
  var saved = Register()
  saved.set_vocabulary(rules.crowd(30))
  saved.set_deliberate(Key { kind: :duplicate, commands: [2, 13] }, true)
  tab = open_with(Vocabulary())
  tab.store(:local, "register", json.encode(saved))
  tab.click("Commands")
  tab.click("Edit ac")
  tab.type("Action", "y")
  tab.click("Save")
  expect tab.is_visible("Saved the command. 1 deliberate mark has ended.")
}

test "the editor counts a command's clashes while the register has too many to list" {
  set_time_limit(2m)
  tab = open_with(rules.crowd(29))
  expect heading(tab) == "Too many clashes"
  tab.click("New command")
  tab.type("Phrase", "go back")
  expect tab.texts(css("dialog h3"))[1] == "870 clashes"
  expect tab.is_visible(
    "The other 864 will be under Clashes once this is saved and there are few enough to list."
  )
}

// They're each other's duplicates, and with "a" there would be 102,400 chains too.
fn halves() -> Vocabulary {
  var all = Vocabulary()
  for _ in 0..320 {
    for said in ["a go", "go"] { rules.add(edit all, said) }
  }

  all
}

test "the editor and Try a phrase say when one phrase is in too many clashes" {
  set_time_limit(2m)
  tab = open_with(halves())
  tab.click("Try a phrase")
  tab.type("Something to say", "a")
  expect tab.is_visible(
    "These words are in more than 100,000 clashes, which is too many to list. Choose a context to narrow that."
  )

  tab.click("New command")
  tab.type("Phrase", "a")
  expect tab.is_visible(
    "It would be in more than 100,000 clashes, which is too many to list. Give it another phrase or a narrower context."
  )
  tab.click("Save")
  expect tab.is_visible("Saved the command.")
}

test "a word list says when too many of its entries sound alike" {
  set_time_limit(2m)
  var all = Vocabulary()
  entries = List.filled_by(450, n => "p{"p".repeat(n / 30)}op{"p".repeat(n % 30)}")
  rules.add_list(edit all, "pops", entries.join("\n"))
  tab = open_with(all)
  tab.click("Word lists")
  expect tab.texts(css(".confusable"))
    == ["Guess More than 100,000 pairs may sound alike, which is too many to list."]
}
