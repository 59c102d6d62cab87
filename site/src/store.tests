import json
import test_tabs { BrowserTab, css, open_tab, role, wait }
import ./helpers { heading, open_with, spell, wait_for_rename }
import ./rules/helpers as rules
import ./rules/register

with test_tabs

const not_saved = "That change shows here, but it couldn’t be saved."

const behind =
  "Another tab had changed the register, so nothing was done. Look again, and repeat it."

// It has one duplicate, and no room for another byte.
fn open_full() -> BrowserTab {
  var all = rules.desk()
  for _ in 0..2 { rules.add(edit all, "save") }
  tab = open_with(all)
  tab.set_storage_full(true)
  tab
}

fn add_command(tab: BrowserTab, said: Str) {
  tab.click("New command")
  tab.type("Phrase", said)
  tab.click("Save")
}

fn is_warning(tab: BrowserTab) -> Bool {
  tab.texts(role(:alert)).any(text => text.starts_with("Your latest changes aren’t saved"))
}

test "no change is said to be saved when storage is full, and what was saved is left alone" {
  tab = open_full()
  before = tab.stored(:local, "register")
  expect not is_warning(tab)
  match each(0..4) {
    0 => add_command(tab, "save")
    1 => tab.click("It’s deliberate")
    2 => {
      tab.press("shift+p")
      tab.type(css("textarea"), "raise hand")
      tab.click("Add")
    }
    else => {
      tab.click("More")
      tab.click("Load the sample")
      tab.click("Replace")
    }
  }

  expect tab.count(css(".toast")) == 1 and tab.is_visible(not_saved)
  wait(1m)
  expect is_warning(tab) and tab.stored(:local, "register") == before
}

test "changes that couldn't be saved build on each other, and can be undone and downloaded" {
  tab = open_full()
  for said in ["save", "zap", "save"] { add_command(tab, said) }
  expect heading(tab) == "6 clashes"
  tab.click("Undo")
  expect heading(tab) == "3 clashes" and is_warning(tab)
  tab.click("Download these changes")
  backup = register.read(tab.downloads()[0].body.utf8_lossy())
  expect backup.vocabulary.commands.values().map(it => it.phrase.text())
    == ["save", "save", "save", "zap"]
}

test "the browser asks before a tab is left with changes that couldn't be saved" {
  tab = open_full()
  add_command(tab, "zap")
  tab.reload()
  expect tab.browser_messages() == ["Leave site?"]
}

test "once there's room, trying again or making another change saves them all" {
  tab = open_full()
  add_command(tab, "save")
  tab.click("Try saving again")
  expect is_warning(tab)

  tab.set_storage_full(false)
  if each(true, false) {
    tab.click("Try saving again")
  } else {
    add_command(tab, "zap")
    expect tab.is_visible("Saved the command.")
  }

  expect not is_warning(tab)
  tab.reload()
  expect heading(tab) == "3 clashes" and tab.browser_messages() == []
}

test "a tab that couldn't save never erases what another has saved since" {
  set_time_limit(2m)
  tab = open_full()
  for said in ["save", "pop", "nab"] { add_command(tab, said) }
  tab.click("Undo")
  tab.set_storage_full(false)
  add_command(open_tab("/"), "zap")
  theirs = tab.stored(:local, "register")

  tab.click(each("Undo", "Redo", "Try saving again"))
  expect tab.stored(:local, "register") == theirs and is_warning(tab)
}

test "undoing all that wasn't saved brings in the other tab's work, and ends Redo" {
  tab = open_full()
  add_command(tab, "save")
  tab.set_storage_full(false)
  add_command(open_tab("/"), "zap")
  tab.click("Undo")
  expect heading(tab) == "1 clash" and tab.is_visible("Everywhere: 3 commands, said in 3 ways")
  expect not is_warning(tab) and tab.is_disabled("Redo")
}

// A tab that's frozen in the background doesn't hear what another saves. This returns what it
// saved.
fn save_unheard(tab: BrowserTab) -> Text {
  var theirs = tab.stored(:local, "register").map(it => register.read(it)) else sample_register
  _ = theirs.change_vocabulary((edit all) => rules.add(edit all, "precious"))
  text = json.encode(theirs)
  tab.store(:local, "register", text, is_heard: false)
  text
}

test "Undo in a tab that was frozen doesn't erase what another has saved since" {
  tab = open_with(rules.desk())
  add_command(tab, "zap")
  theirs = save_unheard(tab)
  tab.click("Undo")
  expect tab.stored(:local, "register") == theirs
}

test "a frozen tab that still shows the sample doesn't replace the person's work unasked" {
  tab = open_tab("/")
  theirs = save_unheard(tab)
  tab.click("Start your own")
  expect tab.stored(:local, "register") == theirs
}

test "no change is made to a register that the tab hasn't shown, and the tab then catches up" {
  set_time_limit(4m)
  var all = rules.desk()
  for _ in 0..2 { rules.add(edit all, "save") }
  tab = open_with(all, spare_words: "zap")
  for said in ["pop", "nab"] { add_command(tab, said) }
  tab.click("Undo")
  wait(1m)
  theirs = save_unheard(tab)

  keys = each(
    "ctrl+z",
    "ctrl+shift+z",
    "1 shift+d",
    "a g delete",
    "a f delete",
    "a g shift+r 1",
    "a g shift+e s enter",
    "shift+x s enter",
    "shift+p s tab tab tab enter",
    "shift+s 1 delete",
  )
  spell(tab, keys)
  wait_for_rename()
  expect tab.stored(:local, "register") == theirs and tab.has_text(css("body"), behind)
  if tab.count(css("dialog")) > 0 { tab.click("Cancel") }
  tab.press("shift+c")
  expect tab.is_visible("Everywhere: 4 commands, said in 4 ways")
  expect tab.is_disabled("Undo") and tab.is_disabled("Redo")
}

test "a frozen tab catches up when it's shown again, unless it has changes that aren't saved" {
  tab = open_full()
  has_unsaved = each(true, false)
  if has_unsaved { add_command(tab, "save") }
  tab.set_storage_full(false)
  tab.hide()
  _ = save_unheard(tab)
  tab.show()
  expect tab.is_visible("Everywhere: 3 commands, said in 3 ways")
  expect heading(tab) == if has_unsaved { "3 clashes" } else { "1 clash" }
  expect is_warning(tab) == has_unsaved
}

// The proofs of these three stop at the index that the page gives them, so it has to be kept fresh.
test "the editor, Rename and Try a phrase all take in a command that another tab adds" {
  var all = rules.desk()
  for _ in 0..2 { rules.add(edit all, "save") }
  tab = open_with(all, spare_words: "zap, slurp")
  (shown, before, after): (Str, List<Text>, List<Text>) = match each(0..3) {
    0 => {
      tab.click("New command")
      tab.type("Phrase", "zap")
      ("dialog h3", ["Said in 1 way", "No clashes"], ["Said in 1 way", "1 clash"])
    }
    1 => {
      tab.click("Rename ag")
      (".offer", ["1 zap", "2 slurp"], ["1 slurp"])
    }
    else => {
      tab.click("Try a phrase")
      tab.type("Something to say", "zap")
      ("article p", [], ["One command It’s heard as “zap”, everywhere."])
    }
  }

  wait_for_rename()
  expect tab.texts(css(shown)) == before
  add_command(open_tab("/"), "zap")
  wait_for_rename()
  expect tab.texts(css(shown)) == after
}
