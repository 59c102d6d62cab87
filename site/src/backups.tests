import test_tabs { BrowserTab, css, open_tab }
import ./helpers { heading, open_backup, open_saved, spell }

with test_tabs

test "someone starts their own register by pasting, and mends the lines that were refused" {
  tab = open_tab("/")
  tab.click("Start your own")
  tab.click("Paste your commands")
  tab.type(css("textarea"), "save: ctrl-s\ntab 2: alt-2\nsave all: ctrl-k\nall: ctrl-a")
  tab.click("Add")
  expect tab.value(css("textarea")) == "tab 2: alt-2"
  expect tab.texts(css(".problem")) == ["1 line needs mending."]
  expect tab.texts(css(".refused"))
    == ["tab 2: alt-2 Write numbers as you say them, such as “two” for 2."]
  tab.type(css("textarea"), "tab two: alt-2\nsave: ctrl-s")
  tab.click("Add")
  expect tab.is_visible("Added 1 command, and skipped 1 that you had.")
  expect heading(tab) == "1 clash" and tab.is_visible("Everywhere: 4 commands, said in 4 ways")
}

test "a backup brings everything back, marks included" {
  tab = open_tab("/")
  tab.click(css(".clash:nth-of-type(1) header button"))
  tab.click("Download a backup")
  backup = copy tab.downloads()[0].body

  tab.click("More")
  tab.click("Start empty")
  tab.click("Replace")
  expect heading(tab) == "No clashes"
  open_backup(tab, backup)
  expect heading(tab) == "6 clashes, 4 guesses" and tab.is_visible("Deliberate 3")
}

test "a file that isn't a register changes nothing" {
  tab = open_tab("/")
  open_backup(tab, "[1]")
  expect tab.has_text(css(".toast"), "That file isn’t a register.") and tab.is_disabled("Undo")
}

fn open_damaged() -> BrowserTab { open_saved("half a regis") }

test "saved text that's damaged is owned up to, and can be downloaded" {
  tab = open_damaged()
  tab.click("Download what was saved")
  expect tab.downloads()[0].body == "half a regis".bytes
}

test "a stray key in the sample doesn't put the damaged text out of reach" {
  tab = open_damaged()
  spell(tab, "1 shift+d")
  expect tab.is_visible("Download what was saved")
}

test "damaged text can be downloaded after any change or reload, until the person deletes it" {
  set_time_limit(2m)
  tab = open_damaged()
  spell(tab, each("1 shift+d", "1 shift+d ctrl+z", "d s delete", "shift+n s enter"))
  if each(true, false) {
    tab.click("More")
    tab.click("Start empty")
    if tab.count(css("dialog")) > 0 { tab.click("Replace") }
    tab.reload()
  }

  tab.click("Download what was saved")
  expect tab.downloads()[0].body == "half a regis".bytes

  tab.click("Delete what was saved")
  tab.click("Delete it")
  expect not tab.is_visible("Download what was saved") and tab.stored_keys(:local) == ["register"]
}

test "pasted and new commands go to the chosen context" {
  tab = open_tab("/")
  tab.click(css(".name", text: "Meeting"))
  tab.press("shift+p")
  tab.type(css("textarea"), "raise hand")
  tab.click("Add")
  tab.click("New command")
  tab.type("Phrase", "lower hand")
  tab.click("Save")
  expect tab.is_visible("Meeting: 7 commands, said in 8 ways")
}
