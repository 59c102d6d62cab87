import test_tabs { BrowserTab, css, wait }
import ../helpers { choose, import_files, open_with, previewed }
import ../rules/contexts { Context, everywhere }
import ../rules/helpers as rules { file }
import ../rules/vocabulary { Vocabulary }

with test_tabs

// The whole name is inside its own row, and clear of the row's top and bottom.
fn expect_room(tab: BrowserTab, name: Str) {
  text = tab.bounding_box(css("aside .name", text: name))
  row = tab.bounding_box(css("[role=treeitem]", showing: name))
  expect row.y < text.y and text.y + text.height < row.y + row.height
  expect text.x + text.width <= row.x + row.width
  expect not tab.overflows_horizontally(css("aside .name", text: name))
}

test "blocks that nobody says are skipped, and long names keep to their own rows" {
  tab = open_with(Vocabulary())
  tab.resize(each(1280, 320), 740)
  choose(tab, [
    file(
      "a.talon",
      "tag: terminal / and tag: user.git / - / parrot(pop): x / noise(hiss): x / face(smile): x / deck(pedal_left): x / face (left | right): x / gamepad(dpad_up): /   key(up)",
    ),
    file("b.talon", "mode: command / mode: dictation / - / nap: x"),
  ])
  expect previewed(tab) == "2 0 0 0"
  expect tab.is_visible("Nothing is left out.")
  tab.click("Import")
  tab.click("Commands")
  expect tab.texts(css("tbody .spoken")) == ["face (left | right)", "nap"]

  names = ["tag: terminal and tag: user.git", "mode: command, mode: dictation"]
  for name in names { expect_room(tab, name) }
  boxes = names.map(name => tab.bounding_box(css("aside .name", text: name)))
  expect not boxes[0].overlaps(boxes[1])
}

fn long_name(n: Int) -> Text {
  "tag: user.a_name_that_is_far_too_long_for_one_line_{n} and tag: git"
}

test "the last of many tall rows can be reached, and shows a long word whole" {
  var all = Vocabulary()
  for n in 0..100 {
    all.save_context(none, Context { name: long_name(n), parent: everywhere })
  }

  tab = open_with(all)
  tab.resize(each(1280, 320), 740)
  tab.press_in(css("[role=tree]"), "end")
  wait(1s)
  expect_room(tab, long_name(99))
  (tree, last) = (
    tab.bounding_box(css("[role=tree]")),
    tab.bounding_box(css("aside .name", text: long_name(99))),
  )
  expect tree.y <= last.y and last.y + last.height <= tree.y + tree.height
}

test "an application and a language of one name can be told apart, in the tree and on cards" {
  tab = open_with(Vocabulary())
  import_files(tab, [
    file("a.talon", "app: stata / - / run it: x"),
    file("b.talon", "code.language: stata / - / run it: y"),
  ])
  expect tab.texts(css("aside .name")) == ["Everywhere", "stata", "stata (code.language)"]
  expect tab.texts(css(".clash .effect")) == ["x · stata", "y · stata (code.language)"]
}
