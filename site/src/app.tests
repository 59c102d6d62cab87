import test_tabs { css, open_tab, role }
import ./helpers { heading, open_with, spell, wait_for_rename }
import ./rules/contexts { Context, everywhere }
import ./rules/helpers as rules
import ./rules/vocabulary { Vocabulary }

with test_tabs

test "the example in README.md runs as shown" {
  tab = open_tab("/")
  tab.click("Start your own")
  tab.click("Paste your commands")
  tab.type(css("textarea"), "save: ctrl-s\nall: ctrl-a\nsave all: ctrl-k s")
  tab.click("Add")
  expect heading(tab) == "1 clash" and tab.texts(css(".clash .badge")) == ["Two in a row"]
  expect tab.texts(css(".reading .tag, .reading .phrase"))
    == ["ad", "save all", "ab", "save", "ac", "all"]

  tab.click("Spare words")
  tab.type("Words to add", "stash")
  tab.click("Add")
  tab.click("Clashes")
  tab.click("Rename ad")
  wait_for_rename()
  expect tab.texts(css(".offer")) == ["1 stash"]
  tab.press("1")
  expect heading(tab) == "No clashes"
}

const nouns = """
  file tab line word block window panel buffer project branch commit symbol class method string
  comment bracket error warning result folder image table column row page link bookmark history
  setting theme plugin task terminal output cursor region macro snippet import
  """

const spares = "slurp, wipe, nab, chuck, bop, zap, tuck, snip, plonk, dart, glide, hatch"

// A thousand commands, of which a third take one of a hundred numbers, in ten applications.
fn large_vocabulary() -> Vocabulary {
  var all = Vocabulary()
  apps = List.filled_by(10, n => all.save_context(none, Context {
    name: "App {n}",
    parent: everywhere,
    group: "app",
  }))

  digits = "zero one two three four five six seven eight nine".words().list()
  rules.add_list(
    edit all,
    "number",
    List.filled_by(100, n => "{digits[n / 10]} {digits[n % 10]}: {n}").join("\n"),
  )
  for verb in rules.verbs(25) {
    for noun in nouns.words() {
      n = all.commands.size
      slot = if n % 3 == 0 { `[{number}]` } else { "" }
      rules.add(
        edit all,
        "{verb} {noun} {slot}",
        if n % 4 == 0 { everywhere } else { apps[n % 10] },
      )
    }
  }

  all
}

test "a register of a thousand commands can be added to and renamed in" {
  set_time_limit(2m)
  tab = open_with(large_vocabulary(), spares)
  expect tab.is_visible("Everywhere: 1,000 commands, said in 34,400 ways")
  tab.click("New command")
  expect tab.count(css("dialog")) == 1
  tab.type("Phrase", "open file four two")
  expect tab.texts(css("dialog .words")) == ["open file four two"]
  tab.click("Save")
  expect heading(tab).starts_with("1 clash")
  spell(tab, "v k m")
  expect tab.is_visible("open file four two")
  tab.press("shift+r")
  wait_for_rename()
  expect tab.count(css(".offer")) == 9
  tab.press("1")
  expect heading(tab).starts_with("No clashes")
}

test "sixty applications can all have the same phrases" {
  set_time_limit(2m)
  tab = open_with(rules.crowd(60, group: "app"))
  expect heading(tab) == "240 clashes"

  // It's a duplicate in each application, and the second half of "tab close" there too.
  tab.click("New command")
  tab.type("Phrase", "close")
  expect tab.texts(css("dialog h3")) == ["Said in 1 way", "120 clashes"]
  tab.click("Save")
  expect heading(tab) == "360 clashes"
}

test "every tab fits a phone" {
  tab = open_tab("/")
  tab.resize(360, 740)
  for name in ["Commands", "Word lists", "Spare words", "Files", "Try a phrase", "Clashes"] {
    tab.click(role(:tab, name))
    expect not tab.overflows_horizontally(css("html"))
  }
}

test "every tab's whole name shows on a phone" {
  tab = open_tab("/")
  width = each(320, 360, 390)
  tab.resize(width, 740)
  expect not tab.overflows_horizontally(css("[role=tablist]"))
  for name in tab.texts(role(:tab)) {
    box = tab.bounding_box(role(:tab, name))
    expect box.x >= 0.0 and box.x + box.width <= F64(width)
    expect not tab.overflows_horizontally(role(:tab, name))
  }
}

test "random clicking and typing never breaks the page" {
  set_time_limit(2m)
  open_tab("/").run_random_steps(150)
}
