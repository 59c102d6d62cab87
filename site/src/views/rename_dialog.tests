import test_tabs { BrowserTab, css, open_tab, wait }
import ../helpers { heading, open_with, spell, wait_for_rename }
import ../rules/helpers as rules
import ../rules/vocabulary { Vocabulary }

with test_tabs

test "renaming offers the safe words, says why the rest aren't, and ends the clash" {
  var all = rules.desk()
  for said in ["save all", "save", "all", "pop", "nab"] { rules.add(edit all, said) }
  tab = open_with(all, spare_words: "slurp, nab, bop, zap")
  tab.click("Rename ag")
  wait_for_rename()
  expect tab.texts(css(".offer")) == ["1 zap", "2 slurp"]
  expect tab.texts(css("dialog li")) == [
    "bop Guess It may sound like “pop”, which is command aj.",
    "nab Duplicate “nab” is already command ak.",
  ]

  tab.press("right")
  wait_for_rename()
  expect tab.texts(css(".offer")) == ["1 bop all", "2 zap all", "3 slurp all"]
  expect tab.texts(css("dialog li"))
    == ["nab Two in a row “nab all” would also be “nab” and then “all”."]
  tab.press("4")
  tab.press("0")
  expect heading(tab) == "1 clash"
  tab.press("3")
  expect heading(tab) == "No clashes" and tab.is_visible("Renamed it to “slurp all”.")
  tab.click("Commands")
  expect tab.texts(css("tbody .spoken")) == ["slurp all", "save", "all", "pop", "nab"]
}

test "the arrows go through the parts of a phrase, and wrap round at both ends" {
  var all = Vocabulary()
  for _ in 0..2 { rules.add(edit all, "go up now") }
  tab = open_with(all, spare_words: "zap")
  tab.click("Rename ab")
  for (keys, offer) in [("left", "go up zap"), ("left", "go zap now"), ("right right", "zap")] {
    spell(tab, keys)
    wait_for_rename()
    expect tab.texts(css(".offer")) == ["1 {offer}"]
  }
}

test "with no spare words, it says where to add some" {
  var all = rules.desk()
  for _ in 0..2 { rules.add(edit all, "save") }
  tab = open_with(all)
  tab.click("Rename ag")
  wait_for_rename()
  expect tab.is_visible("You have no spare words yet. Add some under Spare words.")
}

test "it closes if another tab deletes the command" {
  (tab, other) = (open_tab("/"), open_tab("/"))
  tab.click("Rename ds")
  expect tab.count(css("dialog")) == 1
  other.click("Edit ds")
  other.click("Delete")
  expect tab.count(css("dialog")) == 0
}

test "a word that would give the command two readings is turned down" {
  var all = rules.lines_and_columns()
  all.commands[2] = rules.command(`go {n} [up]`)
  rules.add(edit all, "go one up")
  tab = open_with(all, spare_words: "one, zap")
  tab.click("Rename ac")
  tab.press("right")
  wait_for_rename()
  expect tab.texts(css(".offer")) == [`1 go {n} [zap]`]
  expect tab.texts(css("dialog li")) == ["one Duplicate “go twenty one” would have two readings."]
}

test "among a thousand numbers, it can be closed at once, and turns down twenty words" {
  set_time_limit(2m)
  var all = rules.counted_commands()
  rules.add(edit all, `{number}`)
  tab = open_with(all, rules.twenty_spare_words)
  tab.click("Commands")
  tab.click("Rename ac")
  tab.press("escape")
  expect tab.count(css("dialog")) == 0

  tab.click("Rename ac")
  wait_for_rename()
  expect tab.has_text(css("dialog"), "None of your spare words is safe here.")
  expect tab.texts(css("dialog li .badge")) == List.filled(20, "Two in a row")
}

fn is_working(tab: BrowserTab) -> Bool {
  tab.is_visible("Trying your spare words…") and tab.count(css("dialog .offer, dialog li")) == 0
}

// A test's clock stands still while the page is held, so any verdict that shows before a wait was
// worked out in a way that could freeze it.
test "no word is tried while the page is held, whatever starts the work, and it can be left" {
  var all = rules.desk()
  for said in ["save all", "save", "all"] { rules.add(edit all, said) }
  tab = open_with(all, spare_words: "zap, save")
  tab.click("Rename ag")
  start = each("opening", "another part", "another tab")
  if start != "opening" {
    wait_for_rename()
    expect not is_working(tab)
  }

  if start == "another part" { tab.press("right") }
  if start == "another tab" {
    other = open_tab("/")
    other.click("Spare words")
    other.click("Remove zap")
  }

  expect is_working(tab)
  if each(true, false) { tab.press("escape") } else { tab.click("Cancel") }
  wait_for_rename()
  expect tab.count(css("dialog")) == 0 and heading(tab) == "1 clash"
}

test "a digit that comes before the offers picks one for the part that was chosen then, or none" {
  var all = rules.desk()
  for said in ["save all", "save", "all"] { rules.add(edit all, said) }
  tab = open_with(all, spare_words: "zap")
  tab.click("Commands")
  tab.click("Rename ag")
  wait_for_rename()
  (keys, phrase) =
    each(("right 1", "zap all"), ("right 1 right", "save all"), ("right 1 escape", "save all"))
  spell(tab, keys)
  wait(2s)  // A digit waits a second for its offer, so by now it has picked one or given up.
  expect tab.texts(css("tbody .spoken"))[0] == phrase
}

test "among a thousand numbers, it offers the nine shortest words" {
  set_time_limit(2m)
  tab = open_with(rules.counted_commands(), rules.twenty_spare_words)
  tab.click("Commands")
  tab.click("Rename ac")
  wait_for_rename()
  words = ["jig", "zap", "nib", "poke", "plum", "moss", "kiwi", "wren", "pearl"]
  expect tab.texts(css(".offer")) == List.filled_by(9, at => "{at + 1} \{number} {words[at]}")
}
