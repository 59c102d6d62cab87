const editor: Id = 1
const browser: Id = 2
const python: Id = 3
const rust: Id = 4
const debugging: Id = 5
const mail: Id = 6
const meeting: Id = 7

fn desk() -> Contexts {
  var all = Contexts()
  all[everywhere] = Context { name: "Everywhere", parent: none }
  all[editor] = Context { name: "Editor", parent: everywhere, group: "app" }
  all[browser] = Context { name: "Browser", parent: everywhere, group: "app" }
  all[python] = Context { name: "Python", parent: editor, group: "language" }
  all[rust] = Context { name: "Rust", parent: editor, group: "language" }
  all[debugging] = Context { name: "Debugging", parent: editor }
  all[mail] = Context { name: "Mail", parent: browser, group: "app" }
  all[meeting] = Context { name: "Meeting", parent: everywhere }
  all
}

fn together(wanted: [Id]) -> Text {
  describe(desk(), situation_with(desk(), wanted) else return "never")
}

test "contexts that take turns are never together, and nor is what's inside them" {
  expect together([editor, browser]) == "never"
  expect together([python, rust]) == "never"
  expect together([debugging, mail]) == "never"
  expect together([python, debugging, rust]) == "never"
}

test "a context goes with itself, with what it's in, and with a switch" {
  expect together([everywhere, everywhere]) == "everywhere"
  expect together([python, python]) == "in Editor › Python"
  expect together([editor, rust]) == "in Editor › Rust"
  expect together([python, debugging]) == "in Editor › Python + Editor › Debugging"
  expect together([meeting, browser]) == "in Meeting + Browser"
}

test "a group's name only counts among contexts with the same parent" {
  expect together([mail, browser]) == "in Browser › Mail"
}

expect is_within(desk(), rust, editor) and is_within(desk(), rust, rust)
expect not is_within(desk(), editor, rust)
