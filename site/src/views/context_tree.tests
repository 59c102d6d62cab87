import test_tabs { BrowserTab, css, wait }
import ../helpers { choose, heading, import_files, open_saved, open_with, previewed, spell }
import ../rules/contexts { Context, everywhere }
import ../rules/helpers as rules { file }
import ../rules/vocabulary { Vocabulary }

with test_tabs

const mac_and_linux_in_one: Str = embed "../rules/older/mac_and_linux_in_one.json"

// The whole name is inside its own row, and clear of the row's top and bottom.
fn expect_room(tab: BrowserTab, name: Str) {
  text = tab.bounding_box(css("aside .name", text: name))
  row = tab.bounding_box(css("[role=treeitem]", showing: name))
  expect row.y < text.y and text.y + text.height < row.y + row.height
  expect text.x + text.width <= row.x + row.width
  expect not tab.overflows_horizontally(css("aside .name", text: name))
}

test "blocks that nobody says are skipped, and long names keep to their own rows" {
  tab = open_with(Vocabulary())
  tab.resize(each(1280, 320), 740)
  choose(tab, [
    file(
      "a.talon",
      "tag: terminal / and tag: user.git / - / parrot(pop): x / noise(hiss): x / face(smile): x / deck(pedal_left): x / face (left | right): x / gamepad(dpad_up): /   key(up)",
    ),
    file("b.talon", "mode: command / mode: dictation / - / nap: x"),
  ])
  expect previewed(tab) == "2 0 0 0"
  expect tab.is_visible("Nothing is left out.")
  tab.click("Import")
  tab.click("Commands")
  expect tab.texts(css("tbody .spoken")) == ["face (left | right)", "nap"]

  names = ["tag: terminal and tag: user.git", "mode: command, mode: dictation"]
  for name in names { expect_room(tab, name) }
  boxes = names.map(name => tab.bounding_box(css("aside .name", text: name)))
  expect not boxes[0].overlaps(boxes[1])
}

fn long_name(n: Int) -> Text {
  "tag: user.a_name_that_is_far_too_long_for_one_line_{n} and tag: git"
}

test "the last of many tall rows can be reached, and shows a long word whole" {
  var all = Vocabulary()
  for n in 0..100 {
    all.save_context(none, Context { name: long_name(n), parent: everywhere })
  }

  tab = open_with(all)
  tab.resize(each(1280, 320), 740)
  tab.press_in(css("[role=tree]"), "end")
  wait(1s)
  expect_room(tab, long_name(99))
  (tree, last) = (
    tab.bounding_box(css("[role=tree]")),
    tab.bounding_box(css("aside .name", text: long_name(99))),
  )
  expect tree.y <= last.y and last.y + last.height <= tree.y + tree.height
}

test "an application and a language of one name can be told apart, in the tree and on cards" {
  tab = open_with(Vocabulary())
  import_files(tab, [
    file("a.talon", "app: stata / - / run it: x"),
    file("b.talon", "code.language: stata / - / run it: y"),
  ])
  expect tab.texts(css("aside .name")) == ["Everywhere", "stata", "stata (code.language)"]
  expect tab.texts(css(".clash .effect")) == ["x · stata", "y · stata (code.language)"]
}

// Each context's label and name, and then its group if it has one.
fn rows(tab: BrowserTab) -> Text {
  tab.texts(css("aside .tag, aside .name, aside .group")).filter(it => it != "").join(" ")
}

test "an application that's put in the group os loses its commands to a new context" {
  tab = open_with(Vocabulary())
  files = [file("a.talon", "app: stata / - / run it: x")]
  import_files(tab, files)
  spell(tab, "a b shift+e")
  tab.type("Group", "os")
  tab.click("Save")

  choose(tab, files)
  expect previewed(tab) == "1 0 0 1"
  tab.click("Import")
  expect rows(tab) == "aa Everywhere ab stata os ad stata (app) app"
  spell(tab, "a a shift+a")
  expect tab.texts(css("tbody td"))[..4] == ["ae", "run it", "x", "stata (app) a.talon line 3"]
  expect tab.count(css("tbody tr")) == 1

  choose(tab, files)
  expect previewed(tab) == "0 0 1 0" and tab.count(css("dialog section")) == 0
}

test "a header's switch doesn't take over an application that's been given its name" {
  tab = open_with(Vocabulary())
  import_files(tab, [file("a.talon", "app: code / - / go: x")])
  spell(tab, "a b shift+e")
  tab.type("Name", "tag: t")
  tab.click("Save")
  import_files(tab, [file("b.talon", "tag: t / - / go: y")])
  expect rows(tab) == "aa Everywhere ab tag: t app ad tag: t (header)"
  expect heading(tab) == "1 clash" and tab.is_visible("Duplicates 1")
  expect tab.texts(css(".clash .effect")) == ["x · tag: t", "y · tag: t (header)"]
}

test "an older context that stands for two systems clashes with each, though they take turns" {
  tab = open_saved(mac_and_linux_in_one)
  import_files(tab, [
    file("c.talon", "app: vscode / os: mac / - / save: z"),
    file("d.talon", "app: vscode / os: linux / - / save: w"),
  ])
  expect heading(tab) == "5 clashes" and tab.is_visible("Duplicates 5")
  expect tab.texts(css(".clash .effect code")).chunks(2).map(pair => pair.join(""))
    == ["xy", "xz", "xw", "yz", "yw"]
}
