import test_tabs { css }
import ../helpers { heading, import_files, open_with, spell }
import ../rules/helpers as rules { file, running_tests }
import ../rules/vocabulary { Vocabulary }

with test_tabs

test "a file is listed, and is removed with its commands by its label" {
  tab = open_with(Vocabulary())
  tab.click("Files")
  expect heading(tab) == "0 imported files"
  import_files(tab, running_tests().reversed())
  tab.reload()
  expect heading(tab) == "5 clashes"
  tab.press("shift+o")
  expect tab.texts(css("main li > div"))
    == ["a.talon 1 command", "b.talon 1 command", "c.talon 1 command", "d.talon 2 commands"]

  spell(tab, "4 delete")
  expect tab.is_visible("This also removes what it brought: 2 commands.")
  tab.click("Remove the file")
  expect heading(tab) == "3 imported files"
  tab.click("Clashes")
  expect heading(tab) == "1 clash" and tab.is_visible("Everywhere: 3 commands, said in 3 ways")
  tab.click("Undo")
  expect heading(tab) == "5 clashes"
}

test "a list's file stays while the list fills a slot" {
  tab = open_with(Vocabulary())
  import_files(tab, [file("a.talon-list", "list: user.x / - / air"), file("b.talon", "<x>: go")])
  tab.click("Files")
  for name in ["a.talon-list", "b.talon"] {
    tab.click("Remove {name}")
    tab.click("Remove the file")
  }

  expect tab.is_visible("“x” fills a slot in 1 command, so it has to stay.")
  expect tab.texts(css("main li > div")) == ["a.talon-list the word list “x”"]
  tab.click("Remove a.talon-list")
  tab.click("Remove the file")
  tab.click("Word lists")
  expect heading(tab) == "0 word lists"
}
