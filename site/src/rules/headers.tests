// Random headers, with what they mean in Talon worked out here. Lines that clash in the files have
// to clash in the register, and other lines mustn't.
import random { Rng }
import ./clashes
import ./contexts { Context, everywhere }
import ./helpers { file }
import ./importing { Chosen }
import ./register { Register }

const keys: List<Text> = ["app", "code.language", "os"]

// A header's value, and the things that it's true of.
data Value { written: Text, things: List<Text> }

// A file whose one command is "go". It has some values, or none, for each of the keys.
data Drawn { name: Text, values: List<List<Value>> }

fn draw_value(edit rng: Rng, key: Str) -> Value {
  (a, b) = ("{key}{rng.below(3)}", "{key}{rng.below(3)}")
  match rng.below(10) {
    0 => Value { written: "/{a}|{b}/", things: [a, b] }
    1 => Value { written: "/{a}/i", things: [a] }
    2 => Value { written: a.upper_ascii(), things: [a] }
    else => Value { written: a, things: [a] }
  }
}

fn draw_files(edit rng: Rng) -> List<Drawn> {
  List.filled_by(6, n => Drawn {
    name: "{n}.talon",
    values: keys.map(
      key => List.filled_by([0, 0, 0, 1, 1, 2][rng.below(6)], _ => draw_value(edit rng, key))
    ),
  })
}

fn Drawn.chosen(self) -> Chosen {
  var header = ""
  for at, key in keys {
    for value in @values[at] { header += "{key}: {value.written} / " }
  }

  file(@name, "{header}- / go: x")
}

fn Drawn.has_pattern(self) -> Bool {
  @values.any(values => values.any(it => it.written.starts_with("/")))
}

// Talon has one application, one language and one system at a time.
fn are_together(a: Drawn, b: Drawn) -> Bool {
  every at in 0..keys.size {
    (ours, theirs) = (things(a.values[at]), things(b.values[at]))
    ours.is_empty() or theirs.is_empty() or ours.any(it => theirs.has(it))
  }
}

fn things(values: [Value]) -> List<Text> { values.flat_map(it => copy it.things) }

// The names of the files that each clash is between.
fn clashing_files(mine: Register) -> Set<List<Text>> {
  Set.of(
    clashes.find(mine.vocabulary)
      .map(found => found.key().commands.map(id => copy mine.sources.commands[id].file).sorted())
  )
}

// Patterns aren't read, so one may be reported where it has no clash.
fn expect_true_clashes(mine: Register, files: [Drawn]) {
  found = clashing_files(mine)
  for at, a in files {
    for b in files[at + 1..] {
      is_reported = found.has([copy a.name, copy b.name].sorted())
      if are_together(a, b) {
        expect is_reported
      } else {
        expect not is_reported or a.has_pattern() or b.has_pattern()
      }
    }
  }
}

test "imported lines clash just where they do in their files" (seed: u64) {
  var rng = random.new(seed), mine = Register()
  files = draw_files(edit rng)
  mine.import_files(files.map(it => it.chosen()))
  expect_true_clashes(mine, files)
}

// The new name is often one that a header has, or will have.
fn rename_one(edit mine: Register, edit rng: Rng) {
  ids = mine.vocabulary.contexts.keys().filter(id => id != everywhere)
  if ids.is_empty() { return }
  id = ids[rng.below(ids.size)]
  name = if rng.below(3) == 0 { "mine" } else { draw_value(edit rng, keys[rng.below(3)]).written }
  _ = mine.change((edit all) => all.save_context(id, Context {
    ..all.contexts[id],
    name,
  })) catch e {
    expect e.message.contains("is already in")
  }
}

test "no name that a context is given adds or removes a clash, before an import or after" (
  seed: u64,
) {
  var rng = random.new(seed), mine = Register(), unrenamed = Register()
  files = draw_files(edit rng)
  for at, drawn in files {
    mine.import_files([drawn.chosen()])
    unrenamed.import_files([drawn.chosen()])
    for _ in 0..3 { rename_one(edit mine, edit rng) }
    expect_true_clashes(mine, files[..at + 1])
    expect clashing_files(mine) == clashing_files(unrenamed)
  }

  was = copy mine
  mine.import_files(files.map(it => it.chosen()))
  expect mine == was
}
