import test_tabs { css, open_tab }
import ../helpers { heading, open_with }
import ../rules/helpers as rules
import ../rules/vocabulary { Vocabulary }

with test_tabs

test "each list shows its entries, its use, and the entries that may be misheard" {
  tab = open_tab("/")
  tab.click("Word lists")
  expect heading(tab) == "7 word lists"
  expect tab.texts(css("article h3"))[..2] == [`{branch}`, `{direction}`]
  expect tab.texts(css("article header p"))[..2]
    == ["3 entries, in 1 command", "4 entries, in 5 commands"]
  expect tab.texts(css("article:nth-of-type(4) li"))
    == ["control ctrl", "shift", "option alt", "super"]
  expect tab.texts(css("article:nth-of-type(5) .confusable"))
    == ["Guess These may sound alike: fifteen ≈ fifty."]
}

test "a card names eight pairs and shows forty entries, and counts the rest" {
  var all = Vocabulary()
  rules.add_list(edit all, "alike", "right\nwrite\nrite\nwright\nryte")
  numbers = List.filled_by(45, n => rules.in_words(n))
  rules.add_list(edit all, "number", numbers.join("\n"))
  tab = open_with(all)
  tab.click("Word lists")
  expect tab.texts(css("article:nth-of-type(1) .confusable")) == [
    "Guess These may sound alike: right ≈ write, right ≈ rite, right ≈ wright, right ≈ ryte, write ≈ rite, write ≈ wright, write ≈ ryte, rite ≈ wright, and 2 more.",
  ]
  expect tab.texts(css("article:nth-of-type(2) header p")) == ["45 entries, in 0 commands"]
  expect tab.texts(css("article:nth-of-type(2) li")) == numbers[..40] + ["and 5 more"]
}

test "a new entry can make a clash, and a new name reaches the phrases" {
  var all = rules.desk()
  for said in [`tab {number}`, "tab last"] { rules.add(edit all, said) }
  tab = open_with(all)
  tab.click("Word lists")
  tab.click("Edit number")
  expect tab.value("Entries") == "one: 1\ntwo: 2\nten: 10"
  tab.type("Name", "Place")
  tab.type("Entries", "one: 1\nlast: 9")
  tab.click("Save")
  tab.click("Clashes")
  expect tab.texts(css(".words")) == ["tab last"]
  expect tab.texts(css(".phrase")) == [`tab {place}`, "tab last"]
}

test "a bad line is pointed out, and a list can only be deleted while no command uses it" {
  tab = open_tab("/")
  tab.click("Word lists")
  tab.click("New word list")
  tab.type("Name", "color")
  tab.type("Entries", "red\nRed")
  tab.click("Save")
  expect tab.texts(css(".problem")) == ["Line 2: “red” is in the list already."]
  tab.type("Entries", "red")
  tab.click("Save")
  expect heading(tab) == "8 word lists"

  tab.click("Edit color")
  tab.click("Delete")
  expect heading(tab) == "7 word lists"
  tab.click("Edit branch")
  tab.click("Delete")
  expect tab.texts(css(".problem")) == ["“branch” fills a slot in 1 command, so it has to stay."]
}

test "saving a list doesn't drop, unasked, the entries that another tab has added since" {
  (tab, other) = (open_with(rules.desk()), open_tab("/"))
  for one in [tab, other] {
    one.click("Word lists")
    one.click("Edit number")
  }

  other.type("Entries", "one: 1\ntwo: 2\nsix: 6\nten: 10")
  other.click("Save")
  tab.type("Name", "count")
  tab.click("Save")
  expect other.texts(css("article li")) == ["one 1", "two 2", "six 6", "ten 10"]
}

// Everywhere else, Escape is how to leave a field.
test "Escape doesn't throw away the entries that have been dictated" {
  tab = open_with(rules.desk())
  tab.press("shift+l")
  tab.type("Entries", "red\ngreen\nblue")
  tab.press("escape")
  expect tab.count(css("textarea")) == 1
}
