import ./helpers { browser, desk, editor, meeting, python }

// The desk's own ids end at 5.
const rust: Id = 6
const debugging: Id = 7
const mail: Id = 8

// The desk's contexts, with three more inside its applications.
fn tree() -> Contexts {
  var all = desk().contexts
  all[rust] = Context { name: "Rust", parent: editor, group: "language" }
  all[debugging] = Context { name: "Debugging", parent: editor }
  all[mail] = Context { name: "Mail", parent: browser, group: "app" }
  all
}

fn together(wanted: [Id]) -> Text {
  describe(tree(), situation_with(tree(), wanted) else return "never")
}

test "contexts that take turns are never together, and nor is what's inside them" {
  expect together([editor, browser]) == "never"
  expect together([python, rust]) == "never"
  expect together([debugging, mail]) == "never"
  expect together([python, debugging, rust]) == "never"
}

test "a context goes with itself, with what it's in, and with a switch" {
  expect together([everywhere, everywhere]) == "everywhere"
  expect together([python, python]) == "in Editor › Python"
  expect together([editor, rust]) == "in Editor › Rust"
  expect together([python, debugging]) == "in Editor › Python + Editor › Debugging"
  expect together([meeting, browser]) == "in Meeting + Browser"
}

test "a group's name only counts among contexts with the same parent" {
  expect together([mail, browser]) == "in Browser › Mail"
}

test "a language or a system takes turns across parents, unless it's a namesake or nested" {
  (group, reaches) = each(("code.language", true), ("os", true), (" OS", true), ("language", false))
  var all = tree()
  all[python].group = group
  all[10] = Context { name: "python", parent: everywhere, group }
  all[11] = Context { name: "Go", parent: meeting, group }
  all[12] = Context { name: "Cython", parent: python, group }
  expect (situation_with(all, [python, 11]) is none) == reaches
  expect (situation_with(all, [12, 10]) is none) == reaches
  for wanted in [[python, 10], [python, 12], [python, meeting]] {
    expect situation_with(all, wanted) is not none
  }
}

test "a language that I made matches an imported one by its name, or by its header's value" {
  var all = tree()
  origins = [Origin { key: "code.language", value: "cpp" }]
  all[10] = Context { name: "C++", parent: everywhere, group: "code.language", origins }
  (name, is_same) = each(("c++", true), ("CPP", true), ("C", false))
  all[python] = Context { name, parent: editor, group: "code.language" }
  expect are_rivals(all, 10, python) != is_same and are_rivals(all, python, 10) != is_same
}

test "a language doesn't take turns with a system" {
  var all = tree()
  all[python].group = "code.language"
  all[10] = Context { name: "Linux", parent: everywhere, group: "os" }
  expect situation_with(all, [python, 10]) is not none
}

expect is_within(tree(), rust, editor) and is_within(tree(), rust, rust)
expect not is_within(tree(), editor, rust)

// Its neighbors are listed from the youngest to the oldest, as a backup may have them.
fn usual_among(groups: [Str]) -> Text {
  var all = tree()
  for at, group in reverse groups {
    all[10 + at] = Context { name: "{at}", parent: meeting, group }
  }

  usual_group(all, meeting)
}

test "a new context joins most of its grouped neighbors, or the oldest of those that tie" {
  expect usual_among(["mode", "site", "site"]) == "site"
  expect usual_among(["", "", " ", " ", "site"]) == "site"
  expect usual_among(["pane", "site", "mode", "mode", "site"]) == "site"
  expect usual_among(["mode", "Site", "site"]) == "Site"
  expect usual_among([]) == "" and usual_among([""]) == ""
}

test "with no grouped neighbor, only a context directly inside Everywhere is an application" {
  var all = tree()
  expect usual_group(all, editor) == "language" and usual_group(all, python) == ""
  for id in [editor, browser] { all[id].group = "" }
  expect usual_group(all, everywhere) == "app"
  all[meeting].group = "mode"
  expect usual_group(all, everywhere) == "mode"
}
