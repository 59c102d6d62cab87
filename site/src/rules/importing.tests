import json
import ./helpers { command, counts, file, imported, lines_of, listed, running_tests }
import ./register { Register }
import ./words { Refusal }

test "a command keeps its label wherever it moves, and repeated ones match in order" {
  var mine = imported([file("a.talon", "go: a / stop: b / go: c / nap: d")])
  report = mine.import_files([file("a.talon", "Stop: b / new: e / go: a / go: z / go: c")])
  expect listed(mine).map(it => it.replace(" Everywhere:", ""))
    == ["1 go: a", "2 stop: b", "3 go: z", "5 new: e", "6 go: c"]
  expect counts(report) == "+2 ~1 =2 -1" and report.removed[0].subject == "nap"
  expect mine.sources.commands.values().map(it => it.line) == [3, 1, 4, 2, 5]
}

test "an edit to one command doesn't cost another its label" {
  original = file("a.talon", "go: a / go: b / run: c")
  var mine = imported([original])
  was = listed(mine)
  edited = command(each("run", "walk"), action: "a")
  _ = mine.change_vocabulary((edit all) => all.save_command(1, edited))
  expect counts(mine.import_files([original])) == "+0 ~1 =2 -0" and listed(mine) == was
}

test "a file that's left out keeps what it brought before" {
  var mine = imported([file("a.talon", "go: a")])
  was = copy mine
  chosen: List<Chosen> = match each(0..4) {
    0 => [file("a.talon", "stop: a"), file("a.talon", "nap: a")]
    1 => [Chosen { name: "a.talon", text: none }]
    2 => [file("a.talon", "not os: mac / - / stop: a")]
    else => [file("a.txt", "stop: a")]
  }

  report = mine.import_files(chosen)
  expect mine == was and report.left_out.map(it => copy it.file) == chosen.map(it => copy it.name)
}

test "a line counts once for each list that it lacks, whatever else is wrong with it" {
  report = Register().import_files([
    file("a.talon", "app: a / app: b / - / go <c> <c>: x / say <b> <c>+: x / <a>: x"),
  ])
  expect report.missing_lists() == [("c", 2), ("a", 1), ("b", 1)]
  expect lines_of(report.left_out) == ["a.talon line 4", "a.talon line 5", "a.talon line 6"]
}

test "sources read back, unless they could claim what's made by hand" {
  mine = imported(running_tests())
  saved = json.encode(mine)
  expect register.read(saved) == mine
  expect register.read(saved.replace(`[3,{"file"`, `[99,{"file"`)) fails Refusal { .. }
  expect register.read(saved.replace(`"files":["a.talon",`, `"files":[`)) fails Refusal { .. }
}
