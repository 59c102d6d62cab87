// Which context a header leads to, a case at a time. random_headers.tests has drawn ones.
import ./clashes
import ./helpers { counts, file, imported, lines_of, listed, open_clashes, running_tests }
import ./importing { Chosen }
import ./register { Register }

// Registers that were saved before contexts had origins.
const renamed_system: Str = embed "older/renamed_system.json"
const one_stata_for_two_keys: Str = embed "older/one_stata_for_two_keys.json"

// The contexts of each clash's commands.
fn clashing_contexts(mine: Register) -> List<Text> {
  all = mine.vocabulary
  open_clashes(mine)
    .map(ids => ids.map(id => contexts.path(all.contexts, all.commands[id].context)).join(" & "))
}

test "a language clashes with its namesake and with applications, but not with another language" {
  mine = imported(running_tests())
  expect mine.vocabulary.commands.size == 5
  expect clashing_contexts(mine) == [
    "vscode › python & python",
    "rust & firefox",
    "rust & chrome",
    "python & firefox",
    "python & chrome",
  ]
}

test "other header lines make a switch, and a header with “not” leaves out its file" {
  var mine = Register()
  report = mine.import_files([
    file("a.talon", "tag: terminal / and tag: user.git / - / send it: x"),
    file("b.talon", "app: slack / - / send it: x"),
    file("c.talon", "not app: slack / - / send it: x"),
  ])
  expect mine.vocabulary.contexts.values()[1..].map(it => Context { ..it, origins: [] }) == [
    Context { name: "tag: terminal and tag: user.git", parent: everywhere },
    Context { name: "slack", parent: everywhere, group: "app" },
  ]
  expect lines_of(report.left_out) == ["c.talon line 1"]
    and mine.sources.files == ["a.talon", "b.talon"]
  expect counts(report) == "+2 ~0 =0 -0" and open_clashes(mine).size == 1
}

test "a context of mine is used as it is, and is still found once it's renamed and moved" {
  var mine = Register()
  (code, web) = mine.change_vocabulary(
    (edit all) => (
      all.save_context(none, Context { name: "VSCode", parent: everywhere }),
      all.save_context(none, Context { name: "Web", parent: everywhere }),
    )
  )
  mine.import_files([file("a.talon", "app: vscode / app: VSCODE / - / go: x")])
  expect listed(mine) == ["3 VSCode: go: x"] and mine.vocabulary.contexts[code].group == ""

  _ = mine.change_vocabulary((edit all) => all.save_context(code, Context {
    name: "Editor",
    parent: web,
  }))

  mine.import_files([file("b.talon", "app: vscode / os: mac / - / stop: x")])
  expect listed(mine) == ["3 Web › Editor: go: x", "5 Web › Editor › mac: stop: x"]
}

test "a file with nothing to bring makes no context" {
  mine = imported([file("a.talon", "app: a / - / tag(): b / tab 2: x")])
  expect mine.vocabulary == Vocabulary() and mine.sources.files == ["a.talon"]
}

test "a pattern in a header is a switch, so it clashes with each application" {
  var mine = Register()
  report = mine.import_files([
    file("a.talon", "app: /fire|chrom/ / - / back: x"),
    file("b.talon", "app: firefox / - / back: x"),
    file("c.talon", "app: slack / - / back: x"),
  ])
  expect report.left_out.is_empty()
  expect clashing_contexts(mine) == ["/fire|chrom/ & firefox", "/fire|chrom/ & slack"]
}

test "a pattern for systems clashes with a system under another parent" {
  mine = imported([
    file("a.talon", "os: /mac|linux/i / - / back: x"),
    file("b.talon", "app: vscode / os: mac / - / back: x"),
  ])
  expect clashing_contexts(mine) == ["/mac|linux/i & vscode › mac"]
}

test "a pattern's context that's in a group stays there" {
  files = [file("a.talon", "app: /fire/ / - / back: x")]
  var mine = imported(files)
  _ = mine.change_vocabulary((edit all) => all.contexts[1].group = "app")
  was = copy mine
  expect counts(mine.import_files(files)) == "+0 ~0 =1 -0" and mine == was
}

test "a register that was saved with a renamed system has its clash" {
  expect clashing_contexts(register.read(renamed_system)) == ["macOS & vscode › mac"]
}

fn edit_context(edit mine: Register, id: Id, name: Str, parent: Id, group: Str) {
  _ = mine.change_vocabulary((edit all) => all.save_context(id, Context { name, parent, group }))
}

test "a context that's been given another system's name isn't taken for it" {
  var mine = imported([file("a.talon", "os: mac / - / save: x")])
  edit_context(edit mine, 1, "linux", everywhere, "os")
  _ = mine.change_vocabulary((edit all) => all.save_context(none, Context {
    name: "Linux (os)",
    parent: 0,
  }))

  mine.import_files([file("b.talon", "os: linux / - / save: y")])
  expect listed(mine) == ["2 linux: save: x", "5 linux (os 2): save: y"]
    and open_clashes(mine) == []
}

test "a system that's renamed and moved beside its namesake clashes with it, whichever came first" {
  (inner, outer) =
    (file("a.talon", "app: vscode / os: mac / - / go: x"), file("b.talon", "os: mac / - / go: y"))
  var mine = imported(if each(true, false) { [inner, copy outer] } else { [inner] })
  edit_context(edit mine, 2, "macOS", everywhere, "os")
  mine.import_files([outer])
  expect open_clashes(mine).size == 1
}

// An application and a language that are both called stata. `order` numbers the files.
fn stata_files(order: [Int]) -> List<Chosen> {
  texts = [
    "app: stata / - / do edit: x",
    "code.language: stata / - / run it: y",
    "app: vscode / - / run it: z / do edit: z",
    "app: vscode / code.language: stata / - / run it: w",
  ]
  List.filled_by(4, at => file("{order[at]}.talon", texts[at])).sorted_by(it => copy it.name)
}

// The phrases and actions of each clash's commands.
fn clashing_lines(mine: Register) -> List<Text> {
  all = mine.vocabulary
  clashes.find(all)
    .map(found => {
      actions = found.key().commands.map(id => copy all.commands[id].action)
      "{found.whole.said()}: {actions.sorted().join(" ")}"
    })
    .sorted()
}

test "an application and a language of one name get a context each, in any order" {
  order = [each(0..4), each(0..4), each(0..4), each(0..4)]
  if Set.of(order).size < 4 { return }
  files = stata_files(order)
  var one_at_a_time = Register()
  for one in files { one_at_a_time.import_files([copy one]) }
  for was in [imported(files), one_at_a_time] {
    expect clashing_lines(was) == ["run it: w y", "run it: w z", "run it: y z"]
    var mine = copy was
    expect counts(mine.import_files(files)) == "+0 ~0 =5 -0" and mine == was
  }
}

test "importing again parts an application and a language that were saved in one context" {
  var mine = register.read(one_stata_for_two_keys)
  mine.import_files([
    file("a.talon", "app: stata / - / do edit: x"),
    file("b.talon", "code.language: stata / - / run it: y"),
    file("c.talon", "app: vscode / - / run it: z"),
  ])
  expect clashing_lines(mine) == ["run it: y z"]
  expect listed(mine)
    == ["2 stata: do edit: x", "5 vscode: run it: z", "7 stata (code.language): run it: y"]
}

test "a context of mine isn't used for one key while it's in another's group" {
  (group, is_used) =
    each(("app", false), (" OS", false), ("code.language", true), ("language", true), ("", true))
  var mine = Register()
  _ = mine.change_vocabulary((edit all) => all.save_context(none, Context {
    name: "Stata",
    parent: 0,
    group,
  }))

  mine.import_files([file("a.talon", "code.language: stata / - / go: x")])
  expect listed(mine)[0]
    == if is_used { "2 Stata: go: x" } else { "3 stata (code.language): go: x" }
}

test "a switch of mine is kept for the first key that leads to it" {
  var mine = Register()
  _ = mine.change_vocabulary((edit all) => all.save_context(none, Context {
    name: "Stata",
    parent: 0,
  }))

  mine.import_files(stata_files([1, 0, 2, 3])[..2])
  expect listed(mine) == ["2 Stata: run it: y", "4 stata (app): do edit: x"]
}

test "a header's switch is still found once it's been made an application" {
  files = [file("a.talon", "app.name: Mail / - / go: x")]
  var mine = imported(files)
  edit_context(edit mine, 1, "Mail", everywhere, "app")
  was = copy mine
  expect counts(mine.import_files(files)) == "+0 ~0 =1 -0" and mine == was
}
