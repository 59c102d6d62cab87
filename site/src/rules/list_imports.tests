import ./clash { Key }
import ./helpers { add, add_list, file }
import ./importing { Chosen }
import ./register { Register }

fn list_file(name: Str, list: Str, entries: Str = "air") -> Chosen {
  file("{name}.talon-list", "list: user.{list} / - / {entries}")
}

fn owners(mine: Register) -> List<Text> {
  mine.vocabulary.lists
    .map((name, list) => "{name} {mine.sources.lists.get(list.id)?.file else "mine"}")
    .sorted()
}

fn left_out(report: Report) -> List<Text> { report.left_out.map(it => "{it.file}: {it.remark}") }

test "a name goes to me, then to the file that has it, and then to the first in name order" {
  var mine = Register()
  _ = mine.change_vocabulary((edit all) => add_list(edit all, "x", "own"))
  mine.import_files([list_file("m", "y")])
  report = mine.import_files([
    list_file("d", "z"), list_file("c", "z"), list_file("m", "y"), list_file("b", "y"),
    list_file("a", "x"),
  ])
  expect owners(mine) == ["x mine", "y m.talon-list", "z c.talon-list"]
  expect left_out(report) == [
    "a.talon-list: You’ve made a word list called “x”.",
    "b.talon-list: The word list “y” comes from m.talon-list.",
    "d.talon-list: The word list “z” comes from c.talon-list.",
  ]
}

test "name order takes no notice of capitals" {
  var mine = Register()
  mine.import_files([list_file("B", "x"), list_file("C", "y"), list_file("a", "x")])
  expect mine.sources.files == ["a.talon-list", "C.talon-list"]
}

test "files can trade names in one import, unless one of them is left out" {
  var mine = Register()
  mine.import_files([list_file("a", "x"), list_file("b", "y"), list_file("c", "z")])
  mine.import_files([list_file("a", "y"), list_file("b", "x")])
  expect owners(mine) == ["x b.talon-list", "y a.talon-list", "z c.talon-list"]
  was = copy mine
  expect mine.import_files([list_file("a", "x"), list_file("b", "z")]).left_out.size == 2
  expect mine == was
}

test "a list only takes a new name if all its commands are imported along with it" {
  var mine = Register()
  mine.import_files([list_file("a", "x"), file("go.talon", "go <x>: a")])
  was = copy mine
  expect left_out(mine.import_files([list_file("a", "y")])) == [
    "a.talon-list: Its list is called “x” here, which fills a slot in 1 command that this import leaves alone.",
  ]
  expect mine == was

  report = mine.import_files([list_file("a", "y"), file("go.talon", "go <y>: a")])
  expect report.lists[0].remark == "Takes the place of “x”." and owners(mine) == ["y a.talon-list"]
  expect mine.vocabulary.lists["y"].id == was.vocabulary.lists["x"].id
}

test "a mark ends when an imported list changes, but not when its entries only move" {
  var mine = Register()
  mine.import_files([list_file("a", "x", "air / bat")])
  commands =
    mine.change_vocabulary((edit all) => [add(edit all, `go {x}`), add(edit all, "go air")])
  mine.set_deliberate(Key { kind: :duplicate, commands }, true)
  (entries, remark, ended) =
    each(("bat / # / air", "Unchanged.", 0), ("air / bat: b", "Changed.", 1))
  report = mine.import_files([list_file("a", "x", entries)])
  expect report.lists[0].remark == remark
  expect report.ended_marks == ended and mine.marks.size == 1 - ended
}
