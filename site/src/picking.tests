import test_tabs { BrowserTab, css, open_tab, role, wait }
import ./helpers { heading, spell, wait_for_rename }

with test_tabs

fn bar(tab: BrowserTab) -> Text { tab.texts(css(".app > footer p")).join("") }

test "a clash can be silenced and a command renamed with nothing but keys" {
  tab = open_tab("/")
  expect bar(tab) == "Type or spell a yellow label to pick its row, as in “air near” for “an”."
  spell(tab, "3")
  expect bar(tab) == "3 find it"

  // The second press mustn't silence the clash that has moved up into third place.
  spell(tab, "shift+d shift+d")
  expect heading(tab) == "6 clashes, 4 guesses"

  spell(tab, "d c")
  expect bar(tab) == "dc pip" and tab.is_focused(css("main .is-picked"))
  spell(tab, "shift+r 1")
  wait_for_rename()
  expect bar(tab) == "dc nab" and heading(tab) == "6 clashes, 3 guesses"
  spell(tab, "ctrl+z ctrl+z")
  expect heading(tab) == "7 clashes, 4 guesses"
}

test "a label picks a context, a word list or a spare word" {
  tab = open_tab("/")
  spell(tab, "e m")
  expect bar(tab) == "em Browser › Mail" and heading(tab) == "2 clashes, 1 guess"
  spell(tab, "a h shift+e")
  expect tab.value("Name") == "branch"
  spell(tab, "escape shift+s 0 2")
  expect bar(tab) == "02 wipe"
  spell(tab, "delete delete")
  expect heading(tab) == "19 spare words"
}

test "a misheard label drops the pick, so that Delete can't hit the row before" {
  tab = open_tab("/")
  spell(tab, "d s z a b")
  expect bar(tab) == "No row has the label “zab”."
  spell(tab, "delete d s d delete")
  expect tab.is_disabled("Undo")
}

test "a stray letter is forgotten after a pause, or by Escape" {
  tab = open_tab("/")
  spell(tab, "a")
  expect bar(tab) == "a… Go on."
  wait(4s)
  spell(tab, "d s")
  expect bar(tab) == "ds go down"
  spell(tab, "a escape d c")
  expect bar(tab) == "dc pip"
}

test "letters in a field are text, until Escape leaves it" {
  tab = open_tab("/")
  spell(tab, "/ p i p")
  expect tab.value("Search commands") == "pip" and bar(tab).starts_with("Type or spell")
  spell(tab, "escape d c")
  expect bar(tab) == "dc pip"
}

test "labels work while the tree of contexts or a tab has the focus" {
  tab = open_tab("/")
  tab.click(css(".name", text: "Editor"))
  spell(tab, "e a")
  expect bar(tab) == "ea Browser"
  spell(tab, "shift+a")
  expect heading(tab) == "Browser"
  tab.click(role(:tab, "Clashes"))
  spell(tab, "c m")
  expect bar(tab) == "cm Editor › Python"
}

test "the keys turn pages and filters, and stop at the last page" {
  tab = open_tab("/")
  spell(tab, "] ] 1")
  expect bar(tab) == "1 state for"
  spell(tab, "shift+f shift+f 1")
  expect bar(tab) == "1 self dot"
  spell(tab, "shift+a ] ] ] ]")
  expect tab.count(css("tbody .tag")) == 7
  spell(tab, "[")
  expect tab.count(css("tbody .tag")) == 50
}

test "the palette runs an action by name" {
  tab = open_tab("/")
  spell(tab, "ctrl+k")
  tab.type(css("dialog input"), "new word")
  spell(tab, "enter")
  expect tab.texts(css("dialog h2")) == ["New word list"]
}
