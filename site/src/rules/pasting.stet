// Adds many commands at once, from lines such as "save file: ctrl-s".
import ./contexts { Id }
import ./phrase
import ./vocabulary { Command, Vocabulary }

pub data RefusedLine { line: Text, reason: Text }

// `known` counts the lines that were in the register already, just as they're written.
pub data Outcome { added: Int = 0, known: Int = 0, refused: List<RefusedLine> = [] }

// A line that can't be read doesn't hold up the rest. One that begins with # is a comment.
pub fn add_lines(edit all: Vocabulary, context: Id, typed: Str) -> Outcome {
  var outcome = Outcome {}
  for line in typed.lines() {
    if line.is_blank() or line.trim().starts_with("#") { continue }
    is_new = add_line(edit all, context, line) catch e {
      outcome.refused.push(RefusedLine { line, reason: e.message })
      continue
    }

    if is_new { outcome.added += 1 } else { outcome.known += 1 }
  }

  outcome
}

fn add_line(edit all: Vocabulary, context: Id, line: Str) -> Bool {
  (said, action) = line.cut(':')
  command = Command { phrase: phrase.parse(said), action: (action else "").trim(), context }
  if all.commands.any((_, other) => other == command) { return false }
  all.save_command(none, command)
  true
}

test "good lines are added once, and bad ones are handed back" {
  var all = Vocabulary()
  outcome =
    add_lines(edit all, 0, "# mine\nSave: ctrl-s\n\ntab 2: x\nsave:ctrl-s\nscope: ::\r\nnap")
  expect (outcome.added, outcome.known) == (3, 1)
  expect outcome.refused.map(it => copy it.line) == ["tab 2: x"]
  expect all.commands.values().map(it => "{it.phrase}={it.action}")
    == ["save=ctrl-s", "scope=::", "nap="]
}
