import test_tabs { css }
import ../helpers { heading, open_with, spell }
import ../rules/helpers as rules

with test_tabs

test "spare words are added, counted where they're used, and removed" {
  var all = rules.desk()
  for said in ["zap it", "go (zap | nab)", "zapper"] { rules.add(edit all, said) }
  tab = open_with(all, spare_words: "slurp")
  tab.click("Spare words")
  tab.type("Words to add", "Zap, b4")
  tab.click("Add")
  expect tab.is_visible("Write numbers as you say them, such as “two” for 2.")
  expect heading(tab) == "1 spare word"

  tab.type("Words to add", "Zap, slurp")
  tab.click("Add")
  expect tab.texts(css("main li > div")) == ["slurp", "zap in 2 commands"]
  expect tab.value("Words to add") == ""
  tab.click("Remove slurp")
  expect tab.texts(css("main li .spoken")) == ["zap"]
}

test "words that haven't been added yet outlast a look at another view, and a reload asks" {
  tab = open_with(rules.desk())
  tab.click("Spare words")
  tab.type("Words to add", "zap, nab")
  spell(tab, "escape shift+c shift+s")
  expect tab.value("Words to add") == "zap, nab"
  tab.reload()
  expect tab.browser_messages() == ["Leave site?"]
}
