import json
import ./clash { Key }
import ./contexts { Context, everywhere }
import ./helpers { add, add_list, command, counts, file, open_clashes }
import ./importing { Chosen }
import ./register { Register }
import ./words { Refusal }

// A " / " separates the commands, whose ids count from 1.
fn with_typed(lines: Str) -> Register {
  var mine = Register()
  for line in lines.split_text(" / ") {
    (said, action) = line.cut(':')
    _ = mine.change_vocabulary((edit all) => add(edit all, said, action: (action else "").trim()))
  }

  mine
}

fn a(lines: Str) -> Chosen { file("a.talon", lines) }

fn b(lines: Str) -> Chosen { file("b.talon", lines) }

// Each command's id, and then its file's initial and its line if it shows one.
fn lines(mine: Register) -> Text {
  mine.vocabulary.commands.keys()
    .map(id => {
      source = mine.sources.line_of(mine.vocabulary, id) else return "{id}"
      "{id}={source.file[..1]}{source.line}"
    })
    .join(" ")
}

test "a line can have a stand-in in each of its contexts, and mine keeps its mark" {
  var mine = Register()
  marked = mine.change_vocabulary((edit all) => {
    add_list(edit all, "letter", "air\nbat")
    code = all.save_context(none, Context { name: "vscode", parent: everywhere, group: "app" })
    [add(edit all, `press {letter}`, code, "key(letter)"), add(edit all, "press air", action: "x")]
  })

  mine.set_deliberate(Key { kind: :duplicate, commands: marked }, true)
  report =
    mine.import_files([a("app: vscode / app: firefox / - / press <user.letter>: key(letter)")])
  expect counts(report) == "+1 ~0 =1 -0, stand-ins 1" and report.ended_marks == 0
  expect lines(mine) == "3=a4 4 6=a4" and open_clashes(mine) == [[4, 6]]
  expect contexts.path(mine.vocabulary.contexts, mine.vocabulary.commands[6].context) == "firefox"
}

test "a line with another action, phrase or context is added" {
  var mine = with_typed("save: key(ctrl-s)")
  other = each("save: key(cmd-s)", "^save: key(ctrl-s)", "app: vscode / - / save: key(ctrl-s)")
  expect counts(mine.import_files([a(other)])) == "+1 ~0 =0 -0"
  expect lines(mine).starts_with("1 ") and open_clashes(mine).size == 1
}

test "each of mine stands for one line, by name order and line, and the oldest first" {
  (typed, counted, shown) = each(
    ("save: x", "+2 ~0 =1 -0, stand-ins 1", "1=a1 2=a2 3=b1"),
    ("save: x / save: x", "+1 ~0 =2 -0, stand-ins 2", "1=a1 2=a2 3=b1"),
  )
  var mine = with_typed(typed)
  files = [b("save: x"), a("save: x / save: x")]
  expect counts(mine.import_files(files)) == counted
  expect lines(mine) == shown and open_clashes(mine).size == 3

  once = json.encode(mine)
  expect mine.import_files(files).unchanged == 3 and json.encode(mine) == once
}

test "a copy that's already imported isn't merged with mine, until its file is removed" {
  var mine = Register()
  mine.import_files([a("save: x")])
  _ = mine.change_vocabulary((edit all) => add(edit all, "save", action: "x"))
  expect counts(mine.import_files([a("save: x")])) == "+0 ~0 =1 -0"
  expect lines(mine) == "1=a1 2"
  mine.remove_file("a.talon")
  mine.import_files([a("save: x")])
  expect lines(mine) == "2=a1"
}

test "mine stays as it is when its line changes or goes, or its file is removed" {
  var mine = with_typed("save: x")
  was = copy mine
  mine.import_files([a("save: x")])
  var changed = copy mine, emptied = copy mine
  expect counts(changed.import_files([a("save: y")])) == "+1 ~0 =0 -0"
  expect lines(changed) == "1 2=a1" and changed.vocabulary.commands[1].action == "x"
  expect counts(emptied.import_files([a("")])) == "+0 ~0 =0 -0"
  expect lines(emptied) == "1" and emptied.vocabulary == was.vocabulary
  mine.remove_file("a.talon")
  expect mine == was
}

test "mine keeps its line from other files, and follows one that moves" {
  var mine = with_typed("save: x")
  mine.import_files([b("save: x")])
  (files, shown) = each(
    ([a("save: x"), b("# / save: x")], "1=b2 2=a1"),
    ([a("save: x"), b("not os: mac / -")], "1=b1 2=a1"),
    ([a("save: x"), b("")], "1=a1"),
    ([file("c.talon", "save: x"), b("")], "1=c1"),
  )
  mine.import_files(files)
  expect lines(mine) == shown
}

test "mine follows its own line among repeats, and costs the others no label" {
  var mine = with_typed("go: a")
  mine.import_files([a("go: a / go: b")])
  (next, shown) = each(
    ("go: b / go: a", "1=a2 2=a1"),
    ("go: a", "1=a1"),
    ("go: b", "1 2=a1"),
    ("go: z / go: b", "1 2=a2 3=a1"),
  )
  expect mine.import_files([a(next)]).changed == 0 and lines(mine) == shown
}

test "one that I edit leaves its line, and is free for another" {
  var mine = with_typed("save: x")
  mine.import_files([a("save: x")])
  _ = mine.change_vocabulary((edit all) => all.save_command(1, command("save", action: "y")))
  expect lines(mine) == "1"
  (next, shown) = each((a("save: x"), "1 2=a1"), (a("save: y"), "1=a1"), (b("save: y"), "1=b1"))
  expect mine.import_files([next]).lost_edits == [] and lines(mine) == shown
  expect mine.vocabulary.commands[1].action == "y"
}

test "a deleted command is only said to come back if none of mine takes its line" {
  var mine = with_typed("save: x")
  mine.import_files([a("save: x / save: x")])
  deleted = each(1, 2)
  mine.change_vocabulary((edit all) => all.remove_command(deleted))
  var retyped = copy mine
  expect mine.import_files([a("save: x / save: x")]).lost_edits.map(it => copy it.remark)
    == ["You deleted it, and it would come back."]

  _ = retyped.change_vocabulary((edit all) => add(edit all, "save", action: "x"))
  report = retyped.import_files([a("save: x / save: x")])
  expect report.added == 0 and report.lost_edits == []
}

test "the lines that mine stand for read back, unless they're muddled" {
  var mine = with_typed("save: x")
  mine.import_files([a("save: x / nap: x")])
  saved = json.encode(mine)
  expect register.read(saved) == mine
  muddled = each(`[99,{"file":"a.talon"`, `[2,{"file":"a.talon"`, `[1,{"file":"b.talon"`)
  expect register.read(saved.replace(`[1,{"file":"a.talon"`, muddled)) fails Refusal { .. }
}

test "a register that was saved before mine could stand for lines still opens" {
  var mine = Register()
  mine.import_files([a("save: x")])
  (earlier, _) = json.encode(mine).cut_text(`,"stand_ins"`)
  expect register.read(earlier + "}}") == mine
}
