import test_tabs { css, open_tab }
import ../helpers { open_with }
import ../rules/helpers as rules

with test_tabs

test "a phrase shows each way that it could be heard, within the chosen context" {
  tab = open_tab("/")
  tab.click("Try a phrase")
  tab.type("Something to say", "Tab two")
  expect tab.texts(css(".effect")) == ["alt-2 · Editor", "ctrl-2 · Browser"]
  tab.click(css(".name", text: "Python"))
  expect tab.texts(css(".effect")) == ["alt-2 · Editor"]

  tab.type("Something to say", "save slap")
  expect tab.texts(css("article p"))
    == ["Two in a row It’s heard as “save” and then “slap”, in Editor › Python."]
  tab.type("Something to say", "safe")
  expect tab.texts(css("article p")) == ["Guess It may be misheard as “save”, in Editor › Python."]
}

test "half of a longer command does nothing, and what can't be said is refused" {
  tab = open_tab("/")
  tab.click("Try a phrase")
  tab.type("Something to say", "ship")
  expect tab.is_visible("No command answers to that, and nor do any two in a row.")
  tab.type("Something to say", "go [up]")
  expect tab.is_visible("“[” can’t be spoken. Write it as a word.")
}

test "both of one command's readings are shown, for just the words that have two" {
  tab = open_with(rules.lines_and_columns())
  tab.click("Try a phrase")
  tab.type("Something to say", "go twenty one")
  expect tab.texts(css(".effect code")).map(it => Text(it.trim())).sorted()
    == ["line 20 column 1", "line 21 column"]
  expect tab.texts(css(".entries")).sorted()
    == ["“twenty one” from n", "“twenty” from n, then “one” from n"]
  tab.type("Something to say", "go one twenty")
  expect tab.count(css(".entries")) == 0
  expect tab.texts(css(".effect code")) == ["line 1 column 20"]
}

test "an anchor leaves one reading of words that were also two in a row" {
  (first, second, readings) = each(("go", "home", 2), ("go", "^home", 1), ("go$", "home", 1))
  var all = rules.desk()
  for said in [first, second, "go home"] { rules.add(edit all, said) }
  tab = open_with(all)
  tab.click("Try a phrase")
  tab.type("Something to say", "go home")
  expect tab.count(css("article")) == readings
}

test "many hearings are shown a page at a time" {
  tab = open_with(rules.crowd(10))
  tab.click("Try a phrase")
  tab.type("Something to say", "go back")
  expect tab.count(css("main article")) == 100 and tab.is_visible("It can be heard in 110 ways.")
  tab.click("Next page")
  expect tab.count(css("main article")) == 10
  tab.type("Something to say", "go")
  expect tab.count(css("main article")) == 10 and not tab.is_visible("Next page")
}
