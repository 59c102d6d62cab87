import ./contexts { Id }
import ./helpers { command, file }
import ./importing { Chosen }
import ./register { Register }

// Its context is 1 and its command is 2.
fn code(line: Str) -> Chosen { file("code.talon", "app: code / - / {line}") }

fn lost(mine: Register, chosen: Chosen) -> List<Text> {
  var tried = copy mine
  tried.import_files([chosen]).lost_edits.map(it => "{it.subject}: {it.remark}")
}

fn edited(said: Str, context: Id, action: Str) -> Register {
  var mine = Register()
  mine.import_files([code("save: x")])
  _ = mine.change_vocabulary((edit all) => all.save_command(2, command(said, context, action)))
  mine
}

test "a change that only the file has made loses nothing" {
  expect lost(edited("save", 1, "x"), code(each("save: x", "save: y", "stash: x", ""))) == []
}

test "an edit is lost unless the file agrees with it" {
  expect lost(edited("stash", 1, "x"), code("save: x"))
    == ["stash: Your phrase would become “save”."]
  expect lost(edited("stash", 1, "x"), code("stash: y")) == []
  expect lost(edited("save", 1, "y"), code("save: z"))
    == ["save: Your action “y” would become “z”."]
  expect lost(edited("save", 1, "y"), code("save: y")) == []
  expect lost(edited("save", 1, "y"), code("nap: y"))
    == ["save: You edited it, and it would be removed."]
  expect lost(edited("save", 0, "x"), code("save: x"))
    == ["save: You moved it to Everywhere, and it would go to code."]
  expect lost(edited("save", 0, "x"), file("code.talon", "save: x")) == []
  expect lost(edited("stash", 1, "y"), file("other.talon", "save: x")) == []
}

test "an edit that the file has caught up with is no longer mine" {
  var mine = edited("save", 1, "y")
  mine.import_files([code("save: y")])
  expect lost(mine, code("save: z")) == []
}

test "a deletion is an edit too, with or without its context" {
  var mine = edited("save", 1, "x")
  with_context = each(true, false)
  mine.change_vocabulary((edit all) => if with_context {
    all.remove_context(1)
  } else {
    all.remove_command(2)
  })

  expect lost(mine, code("save: x")) == ["save: You deleted it, and it would come back."]
  expect lost(mine, code("nap: x")) == []
}

test "each edit to an imported list is named, unless the file agrees with it" {
  list = file("a.talon-list", "list: user.x / - / air: a / bat: b")
  var mine = Register()
  mine.import_files([list])
  expect lost(mine, file("a.talon-list", "list: user.z / - / cap")) == []

  _ = mine.change_vocabulary(
    (edit all) => all.save_list(1, "y", word_lists.read_entries("air: A\ncap"))
  )
  expect lost(mine, list) == [
    "x: Your name for it, “y”, would go. Your value “A” for “air” would become “a”. You deleted “bat”, and it would come back. Your entry “cap” would be removed.",
  ]
  expect lost(mine, file("a.talon-list", "list: user.y / - / cap / air: A / drum")) == []

  mine.change_vocabulary((edit all) => all.remove_list(1))
  expect lost(mine, list) == ["x: You deleted it, and it would come back."]
}
