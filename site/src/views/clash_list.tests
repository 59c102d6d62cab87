import test_tabs { BrowserTab, css, open_tab }
import ../helpers { heading, open_with, spell }
import ../rules/contexts { everywhere }
import ../rules/helpers as rules

with test_tabs

test "an exact clash shows its phrase, and what each reading would do" {
  tab = open_tab("/")
  expect tab.texts(css(".clash:nth-of-type(4) header p"))
    == ["Two commands answer to this, in Browser › Mail + Meeting."]
  expect tab.attribute(css(".clash:nth-of-type(5) .over"), "data-label") == "cs"
  expect tab.attribute(css(".clash:nth-of-type(5) .reading-2 .under"), "data-label") == "aj"
  expect tab.texts(css(".clash:nth-of-type(5) li .tag")) == ["cs", "ct", "aj"]
  expect tab.texts(css(".clash:nth-of-type(5) .said")) == ["self", "dot"]
  expect tab.texts(css(".clash:nth-of-type(5) .phrase")) == ["self dot", "self", `{symbol}`]
  expect tab.texts(css(".clash:nth-of-type(5) .effect"))
    == [`type "self." · Editor › Python`, `type "self" · Editor › Python`, "type . · Everywhere"]
}

test "a guess is marked as one, and shows the sound that differs" {
  tab = open_tab("/")
  expect tab.texts(css(".clash:nth-of-type(8) .badge")) == ["Guess"]
  expect tab.texts(css(".is-guess header p")) == [
    "These may be one sound apart, in Editor › Python.",
    "These may sound the same, in Browser › Mail.",
  ]
  expect tab.texts(css(".clash:nth-of-type(8) .said")) == ["pit", "pip"]
  expect tab.texts(css(".clash:nth-of-type(8) mark")) == ["t", "p"]
}

test "the figures agree with the sample's planted clashes" {
  tab = open_tab("/")
  expect tab.texts(css("main h2")) == ["7 clashes, 4 guesses"]
  expect tab.texts(css(".segmented button"))
    == ["Open 11", "Duplicates 4", "Two in a row 3", "Guesses 4", "Deliberate 2"]
  tab.click("Two in a row 3")
  expect tab.texts(css(".words")) == ["self dot", "link air air", "git stash pop"]
  tab.click("Deliberate 2")
  expect tab.texts(css(".words")) == ["copy that", "paste that"]
}

test "choosing a context narrows the list to what's inside it" {
  tab = open_tab("/")
  expect tab.texts(css(".count")) == ["7", "3", "1", "1", "3", "2", "1", "1", "1"]
  tab.click(css(".name", text: "Browser"))
  expect tab.texts(css("main h2")) == ["3 clashes, 1 guess"]
  expect tab.texts(css(".words")) == ["select all", "send it", "link air air"]

  // Mail has five plain commands, and "reply [all]".
  tab.click(css(".name", text: "Mail"))
  expect tab.is_visible("Browser › Mail: 6 commands, said in 7 ways")
}

test "a deliberate clash goes silent, stays so after a reload, and can be reopened" {
  tab = open_tab("/")
  tab.click(css(".clash:nth-of-type(3) header button"))
  tab.reload()
  expect tab.texts(css("main h2")) == ["6 clashes, 4 guesses"]
  expect not tab.texts(css(".words")).has("find it")
  tab.click("Deliberate 3")
  expect tab.texts(css(".words")) == ["copy that", "paste that", "find it"]
  tab.click(css(".clash:nth-of-type(3) header button"))
  expect tab.texts(css("main h2")) == ["7 clashes, 4 guesses"]
}

test "emptying the last page goes back to the one before" {
  tab = open_tab("/")
  tab.click("Next page")
  expect tab.count(css(".clash")) == 2
  for _ in 0..2 { tab.click(css(".clash:nth-of-type(1) header button")) }
  expect tab.count(css(".clash")) == 9
}

test "Undo and Redo take a step each, and another tab's change ends them" {
  tab = open_tab("/")
  tab.click(css(".clash:nth-of-type(1) header button"))
  tab.click("Undo")
  expect tab.is_visible("Open 11") and tab.is_disabled("Undo")
  tab.click("Redo")
  expect tab.is_visible("Open 10")

  other = open_tab("/")
  other.click(css(".clash:nth-of-type(1) header button"))
  expect tab.is_visible("Open 9") and tab.is_disabled("Undo")
}

test "each filter lists all of its kind, and a deliberate guess leaves Guesses" {
  tab = open_tab("/")
  tab.click("Duplicates 4")
  expect tab.texts(css(".words")) == ["go down", "select all", "find it", "send it"]
  tab.click("Guesses 4")
  expect tab.texts(css(".reading-0 .said"))
    == ["pit", "go right", "state for", "git check out main"]
  tab.click(css(".clash:nth-of-type(2) header button"))
  expect tab.texts(css(".reading-0 .said")) == ["pit", "state for", "git check out main"]
  tab.click("Deliberate 3")
  expect tab.texts(css(".clash .badge")) == ["Duplicate", "Duplicate", "Guess"]
}

test "a command with two readings is a duplicate, whose card shows what each would do" {
  tab = open_with(rules.lines_and_columns())
  expect heading(tab) == "1 clash"
  tab.click("Duplicates 1")
  expect tab.texts(css(".clash header p")) == ["One command has two readings of this, everywhere."]
  expect tab.texts(css(".words")) == ["go twenty one"] and tab.count(css(".others")) == 0
  expect tab.texts(css(".effect code")).map(it => Text(it.trim())).sorted()
    == ["line 20 column 1", "line 21 column"]
  expect tab.texts(css(".entries")).sorted()
    == ["“twenty one” from n", "“twenty” from n, then “one” from n"]
}

test "a mark on two readings silences no other clash, and lapses when their list changes" {
  tab = open_with(rules.lines_and_columns())
  tab.click("It’s deliberate")
  tab.reload()
  expect heading(tab) == "No clashes" and tab.is_visible("Deliberate 1")

  tab.click("New command")
  tab.type("Phrase", "go twenty one")
  tab.click("Save")
  expect tab.texts(css(".clash header p")) == ["Two commands answer to this, everywhere."]
  expect tab.is_visible("Deliberate 1")

  spell(tab, "a b shift+e")
  tab.type("Entries", "one: 1\ntwenty: 20\ntwenty one: 21\ntwo: 2")
  tab.click("Save")
  tab.click("Clashes")
  expect heading(tab) == "2 clashes" and tab.is_visible("Deliberate 0")
}

fn phrases(tab: BrowserTab) -> List<Text> { tab.texts(css(".words, .others li")) }

test "a card lists the other phrases that its mark covers, before and after it's marked" {
  var all = rules.desk()
  rules.add(edit all, `tab {number}`)
  rules.add(edit all, "tab (one | ten)", rules.editor)
  tab = open_with(all)
  expect heading(tab) == "1 clash" and phrases(tab) == ["tab one", "tab ten"]
  tab.click("It’s deliberate")
  tab.reload()
  tab.click("Deliberate 1")
  expect phrases(tab) == ["tab one", "tab ten"]
}

test "a card says that there are more just when it can't show them all" {
  var all = rules.desk()
  for context in [everywhere, rules.editor] { rules.add(edit all, `tab {number}`, context) }
  tab = open_with(all)
  six: List<Text> = ["tab one", "tab two", "tab three", "tab four", "tab five", "tab six"]
  for has_seven in [false, true] {
    spell(tab, "a f shift+e")
    tab.type("Entries", "one\ntwo\nthree\nfour\nfive\nsix" + if has_seven { "\nseven" } else { "" })
    tab.click("Save")
    tab.click("Clashes")
    expect phrases(tab) == if has_seven { six + ["and more"] } else { six }
  }
}

test "a guess lists its other pairs as guesses" {
  var all = rules.desk()
  for said in ["pin | bat", "bin | pat"] { rules.add(edit all, said) }
  tab = open_with(all)
  expect heading(tab) == "No clashes, 1 guess"
  expect tab.texts(css(".said")) == ["pin", "bin"]
  expect tab.texts(css(".others p, .others li"))
    == ["The same mark covers these guesses", "bat ≈ pat"]
}

test "a card's phrases follow an edit to one of its commands, and go with it" {
  var all = rules.desk()
  for said in [`tab {number}`, "tab (one | ten)"] { rules.add(edit all, said) }
  tab = open_with(all)
  tab.click("Edit ah")
  tab.type("Phrase", "tab (two | ten)")
  tab.click("Save")
  expect phrases(tab) == ["tab two", "tab ten"]
  tab.click("Edit ah")
  tab.click("Delete")
  expect heading(tab) == "No clashes" and phrases(tab) == []
}
