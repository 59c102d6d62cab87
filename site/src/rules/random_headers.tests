// Random headers, with what they mean in Talon worked out here. Lines that clash in the files have
// to clash in the register, and other lines mustn't.
import json
import random { Rng }
import ./contexts { Context, everywhere }
import ./helpers { add, file, open_clashes }
import ./importing { Chosen }
import ./register { Register }
import ./sources { CommandSource, Sources, Written }
import ./talon
import ./vocabulary { Vocabulary }

const keys: List<Text> = ["app", "code.language", "os"]

// A header's value, and the things that it's true of.
data Value { written: Text, things: List<Text> }

// A file whose one command is "go". It has some values, or none, for each of the keys.
data Drawn { name: Text, values: List<List<Value>> }

// Applications, languages and systems all have the same few names.
fn draw_value(edit rng: Rng) -> Value {
  (a, b) = ("n{rng.below(3)}", "n{rng.below(3)}")
  match rng.below(10) {
    0 => Value { written: "/{a}|{b}/", things: [a, b] }
    1 => Value { written: "/{a}/i", things: [a] }
    2 => Value { written: a.upper_ascii(), things: [a] }
    else => Value { written: a, things: [a] }
  }
}

fn draw_files(edit rng: Rng) -> List<Drawn> {
  List.filled_by(6, n => Drawn {
    name: "{n}.talon",
    values: keys.map(
      _key => List.filled_by([0, 0, 0, 1, 1, 2][rng.below(6)], _ => draw_value(edit rng))
    ),
  })
}

fn Drawn.chosen(self) -> Chosen {
  var header = ""
  for at, key in keys {
    for value in @values[at] { header += "{key}: {value.written} / " }
  }

  file(@name, "{header}- / go: x")
}

fn Drawn.has_pattern(self) -> Bool {
  @values.any(values => values.any(it => it.written.starts_with("/")))
}

// Talon has one application, one language and one system at a time.
fn are_together(a: Drawn, b: Drawn) -> Bool {
  every at in 0..keys.size {
    (ours, theirs) = (things(a.values[at]), things(b.values[at]))
    ours.is_empty() or theirs.is_empty() or ours.any(it => theirs.has(it))
  }
}

fn things(values: [Value]) -> List<Text> { values.flat_map(it => copy it.things) }

// The names of the files that each clash is between.
fn clashing_files(mine: Register) -> Set<List<Text>> {
  Set.of(open_clashes(mine).map(ids => ids.map(id => copy mine.sources.commands[id].file).sorted()))
}

// Patterns aren't read, so one may be reported where it has no clash.
fn expect_true_clashes(mine: Register, files: [Drawn]) {
  found = clashing_files(mine)
  for at, a in files {
    for b in files[at + 1..] {
      is_reported = found.has([copy a.name, copy b.name].sorted())
      if are_together(a, b) {
        expect is_reported
      } else {
        expect not is_reported or a.has_pattern() or b.has_pattern()
      }
    }
  }
}

test "imported lines clash just where they do in their files" (seed: u64) {
  var rng = random.new(seed), mine = Register()
  files = draw_files(edit rng)
  mine.import_files(files.map(it => it.chosen()))
  expect_true_clashes(mine, files)
}

// The new name is often one that a header has, or will have.
fn rename_one(edit mine: Register, edit rng: Rng) {
  ids = mine.vocabulary.contexts.keys().filter(id => id != everywhere)
  if ids.is_empty() { return }
  id = ids[rng.below(ids.size)]
  name = if rng.below(3) == 0 { "mine" } else { draw_value(edit rng).written }
  _ = mine.change_vocabulary((edit all) => all.save_context(id, Context {
    ..all.contexts[id],
    name,
  })) catch e {
    expect e.message.contains("is already in")
  }
}

test "no name that a context is given adds or removes a clash, before an import or after" (
  seed: u64,
) {
  var rng = random.new(seed), mine = Register(), unrenamed = Register()
  files = draw_files(edit rng)
  for at, drawn in files {
    mine.import_files([drawn.chosen()])
    unrenamed.import_files([drawn.chosen()])
    for _ in 0..3 { rename_one(edit mine, edit rng) }
    expect_true_clashes(mine, files[..at + 1])
    expect clashing_files(mine) == clashing_files(unrenamed)
  }

  was = copy mine
  mine.import_files(files.map(it => it.chosen()))
  expect mine == was
}

test "contexts that I made in those groups hide no clash and add none, whatever they're called" (
  seed: u64,
) {
  var rng = random.new(seed), mine = Register()
  for n in 0..3 {
    made = Context { name: "n{n}", parent: everywhere, group: keys[rng.below(3)] }
    _ = mine.change_vocabulary((edit all) => all.save_context(none, made))
  }

  files = draw_files(edit rng)
  mine.import_files(files.map(it => it.chosen()))
  expect_true_clashes(mine, files)
}

// These files as earlier versions saved them, with each context found by its name alone.
fn saved_by_name(files: [Drawn]) -> Text {
  var all = Vocabulary(), from = Sources { files: files.map(it => copy it.name) }
  for drawn in files {
    script = talon.read_script(drawn.chosen().text else "")
    for levels in script.headers {
      var context = everywhere, header = List<Text>()
      for level in levels {
        made = Context { name: level.name, parent: context, group: level.group() }
        context = all.contexts_called(level.name, context).first() else all.save_context(none, made)
        header.push("{level.origin.key}: {level.name.lower_ascii()}")
        from.contexts[header.join("\n")] = context
      }

      id = add(edit all, "go", context, "x")
      written = Written.of(all.commands[id])
      from.commands[id] = CommandSource { file: drawn.name, line: 1, written }
    }
  }

  `{"vocabulary":` + json.encode(all) + `,"sources":` + json.encode(from) + "}"
}

test "importing again puts right a register whose keys share contexts, in any order" (seed: u64) {
  var rng = random.new(seed), files = draw_files(edit rng)
  var mine = register.read(saved_by_name(files))
  rng.shuffle(edit files)
  for drawn in files {
    mine = register.read(json.encode(mine))
    mine.import_files([drawn.chosen()])
  }

  expect_true_clashes(mine, files)
  was = copy mine
  mine.import_files(files.map(it => it.chosen()))
  expect mine == was
}
