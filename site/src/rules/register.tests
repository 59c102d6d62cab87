import ./contexts { Context, everywhere }
import ./helpers { add, add_list, browser, command, desk, editor, open_clashes, python }
import ./word_lists

const before_imports: Str = embed "older/before_imports.json"

// The desk's own ids end at 5.
const general: Id = 6
const special: Id = 7

fn marked() -> Register {
  var all = desk()
  add(edit all, `tab {number}`, action: "switch")
  add(edit all, "tab one", editor, action: "first")
  var register = Register()
  register.set_vocabulary(all)
  expect open_clashes(register).size == 1
  register.set_deliberate(Key { kind: :duplicate, commands: [general, special] }, true)
  register
}

test "a mark stays silent through changes to other things" {
  var register = marked()
  _ = register.change_vocabulary((edit all) => add(edit all, "save"))
  _ = register.change_vocabulary((edit all) => add_list(edit all, "color", "red"))
  _ = register.change_vocabulary((edit all) => all.save_context(editor, Context {
    name: "Vim",
    parent: everywhere,
  }))

  _ = register.change_vocabulary(
    (edit all) => all.save_command(special, command("Tab  one", editor, "first"))
  )
  expect open_clashes(register).size == 0
}

test "a mark lapses when either command changes, and changing it back doesn't restore it" {
  var register = marked()
  was = copy register.vocabulary
  var all = copy was
  match each(0..5) {
    0 => all.save_command(special, command("tab (one | first)", editor, "first"))
    1 => all.save_command(special, command("tab one", editor, "last"))
    2 => all.save_command(special, command("tab one", python, "first"))
    3 => all.save_command(general, command(`tab {number}`, action: "jump"))
    else => all.save_list(all.lists["number"].id, "number", word_lists.read_entries("one\nsix"))
  }

  register.set_vocabulary(all)
  expect open_clashes(register).size == 1
  register.set_vocabulary(was)
  expect open_clashes(register).size == 1
}

test "a mark doesn't cover a third command with the same phrase" {
  var register = marked()
  _ = register.change_vocabulary((edit all) => add(edit all, "tab one", python))
  expect open_clashes(register).size == 2
}

test "spare words are tidied and kept once, and none is added if one is refused" {
  var register = Register()
  register.add_spare_words("Slurp, yank\n\nslurp,zip it,")
  expect register.add_spare_words("fine, b4") fails Refusal { .. }
  expect register.spare_words == ["slurp", "yank", "zip it"]
}

test "a register reads back from JSON, unless it's damaged" {
  saved = json.encode(marked())
  expect read(saved) == marked()
  expect saved.contains(`"overrides":[{"kind":"duplicate","commands":[6,7]}]`)
  expect read(saved.replace(`{number}`, `{color}`)) fails Refusal { .. }
  expect read(saved.replace("tab one", "tab (one")) fails Refusal { .. }
  expect read(saved.replace(`"spare_words":[]`, `"spare_words":["b4"]`)) fails Refusal { .. }
  expect read("[]") fails Refusal { .. }
}

test "a register that was saved before there were imports still opens" {
  opened = read(before_imports)
  expect opened.vocabulary.commands[1] == command("go [up]", action: "x")
  expect opened.sources == Sources {}
}

test "applications take turns however a backup capitalizes their group" {
  var all = desk()
  for context in [editor, browser] { add(edit all, "tab close", context) }
  all.contexts[browser].group = "App"
  var edited = Register()
  edited.set_vocabulary(all)
  expect open_clashes(read(json.encode(edited))).size == 0
}

test "a backup that has used up its ids refuses a new command" {
  saved = json.encode(marked()).replace(`"next_id":8`, `"next_id":` + "{1 << 56}")
  var register = read(saved)
  expect register.change_vocabulary((edit all) => add(edit all, "save")) fails Refusal {
    message: "This register has run out of labels.",
  }
}

type Edit =
  | command(Text)
  | context(name: Text, parent: u8)
  | list(Text)
  | spare_words(Text)
  | remove(u8)

fn Register.apply(edit self, step: Edit) {
  contexts = @vocabulary.contexts.keys()
  match step {
    :command(typed) =>
      _ = @change_vocabulary((edit all) => add(edit all, "go {typed}", action: typed))
    :context(name, parent) => _ = @change_vocabulary(
      (edit all) => all.save_context(
        none,
        Context.tidy(name, contexts[parent % contexts.size], name),
      )
    )
    :list(typed) => _ = @change_vocabulary((edit all) => add_list(edit all, "words", "go: {typed}"))
    :spare_words(typed) => @add_spare_words(typed)
    :remove(at) =>
      @change_vocabulary((edit all) => all.remove_context(contexts[at % contexts.size]))
  }
}

// One that didn't would be lost at the next reload.
test "each edit is refused or leaves a register that reads back" (steps: List<Edit>, room: u8) {
  var all = copy marked().vocabulary
  all.next_id = each(all.next_id, (1 << 53) - 1, (1 << 56) - room % 4)
  var register = Register()
  register.set_vocabulary(all)
  for step in steps {
    _ = register.apply(step) catch _ { continue }
    expect read(json.encode(register)) == register
  }
}
