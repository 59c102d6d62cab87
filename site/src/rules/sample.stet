// The register that a first visit shows. Its clashes were planted, so that each kind can be seen.
import ./clashes
import ./contexts { Context, Id, everywhere }
import ./pasting
import ./register { Register }
import ./vocabulary { Vocabulary }
import ./word_lists

// Each paragraph is a word list or a context's commands, under a line that says which.
const source: [u8] = embed "sample.txt"

const spare_words = """
  slurp, wipe, nab, chuck, bop, zap, tuck, snip, plonk, dart, glide, hatch, scoot, perch, crush
  boost, read, son, wisp, mulch
  """

pub fn build() -> Register {
  assemble() catch e { panic("the sample is broken: {e.message}") }
}

fn assemble() -> Register {
  var all = Vocabulary()
  for paragraph in source.utf8_lossy().split_text("\n\n") {
    (heading, some(lines)) = paragraph.cut('\n') else panic("a paragraph is only a heading")
    if heading.strip_prefix("list ") is some(name) {
      all.save_list(none, name, word_lists.read_entries(lines))
    } else {
      context = add_context(edit all, heading)
      if not pasting.add_lines(edit all, context, lines).refused.is_empty() {
        panic("a line is bad")
      }
    }
  }

  var sample = Register()
  sample.set_vocabulary(all)
  sample.add_spare_words(spare_words)

  // A terminal copies and pastes with keys of its own, so those two clashes are meant.
  planted = clashes.find(sample.vocabulary) catch _ { panic("the sample has too many clashes") }
  for found in planted {
    if found.whole.said() is "copy that" | "paste that" { sample.set_deliberate(found.key(), true) }
  }

  sample
}

// A heading looks like "context Python, in Editor, as language".
fn add_context(edit all: Vocabulary, heading: Str) -> Id {
  fields = heading.split_text(", ").list().map(field => Text(field.cut(' ').1 else ""))
  parent_name = fields.get(1) else return everywhere
  parent = all.contexts.keys().first_where(id => all.contexts[id].name == parent_name)
  all.save_context(none, Context { name: fields[0], parent, group: fields.get(2) else "" })
}

test "the sample has the clashes that were planted, and no others" {
  sample = build()
  sample.vocabulary.check()
  found = clashes.find(sample.vocabulary)
  expect found.size == 13
  expect sample.open(found).map(it => it.whole.said()) == [
    "go down", "select all", "find it", "send it", "self dot", "link air air", "git stash pop",
    "pit", "go right", "state for", "git check out main",
  ]
}
