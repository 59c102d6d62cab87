// Short ways to build a vocabulary in a test, and to read back what became of it.
import ./clashes
import ./contexts { Context, Id, everywhere }
import ./importing { Chosen }
import ./phrase
import ./register { Register }
import ./report { Note, Report }
import ./sources
import ./vocabulary { Command, Vocabulary }
import ./word_lists

pub const editor: Id = 1
pub const browser: Id = 2
pub const python: Id = 3
pub const meeting: Id = 4

// It has two applications, a language in one of them, a switch, and a list of numbers.
pub fn desk() -> Vocabulary {
  var all = Vocabulary()
  all.save_context(none, Context { name: "Editor", parent: everywhere, group: "app" })
  all.save_context(none, Context { name: "Browser", parent: everywhere, group: "app" })
  all.save_context(none, Context { name: "Python", parent: editor, group: "language" })
  all.save_context(none, Context { name: "Meeting", parent: everywhere })
  add_list(edit all, "number", "one: 1\ntwo: 2\nten: 10")
  all
}

// Four of these also read as two commands in a row.
pub const ten_phrases = "tab,close,next,go,back,find,tab close,tab next,go back,find next"

// Each of many contexts has the same phrases, which have commas between them. With no group they're
// switches, and clash in every mix.
pub fn crowd(count: Size, phrases: Str = ten_phrases, group: Str = "") -> Vocabulary {
  var all = Vocabulary()
  for n in 0..count {
    app = all.save_context(none, Context { name: "App {n}", parent: everywhere, group })
    for said in phrases.split(',') { add(edit all, said, app) }
  }

  all
}

pub fn command(said: Str, context: Id = everywhere, action: Str = "") -> Command {
  Command { phrase: phrase.parse(said), action, context }
}

pub fn add(
  edit all: Vocabulary,
  said: Str,
  context: Id = everywhere,
  action: Str = "",
) -> ignorable Id {
  all.save_command(none, command(said, context, action))
}

pub fn add_list(edit all: Vocabulary, name: Str, lines: Str) -> ignorable Id {
  all.save_list(none, name, word_lists.read_entries(lines))
}

// Its one command takes "go twenty one" as line 21, and as line 20 and column 1.
pub fn lines_and_columns() -> Vocabulary {
  var all = Vocabulary()
  add_list(edit all, "n", "one: 1\ntwenty: 20\ntwenty one: 21")
  add(edit all, `go {n} [{n}]`, action: `line {n} column {n 2}`)
  all
}

// A " / " stands for a line break.
pub fn file(name: Str, lines: Str) -> Chosen { Chosen { name, text: lines.replace(" / ", "\n") } }

pub fn imported(files: [Chosen]) -> Register {
  var mine = Register()
  mine.import_files(files)
  mine
}

// The commands that an import adds, changes, leaves unchanged and removes, and then how many of the
// unchanged ones are stand-ins, if any are.
pub fn counts(report: Report) -> Text {
  "+{report.added} ~{report.changed} ={report.unchanged} -{report.removed.size}"
    + if report.stand_ins > 0 { ", stand-ins {report.stand_ins}" } else { "" }
}

// The file and line that each note is about.
pub fn lines_of(notes: [Note]) -> List<Text> {
  notes.map(it => sources.location_text(it.file, it.line))
}

// The commands of each clash that isn't marked as deliberate.
pub fn open_clashes(mine: Register) -> List<List<Id>> {
  mine.open(clashes.find(mine.vocabulary)).map(found => found.key().commands)
}

// Each command's id, context, phrase and action.
pub fn listed(mine: Register) -> List<Text> {
  all = mine.vocabulary
  all.commands.map(
    (id, it) => "{id} {contexts.path(all.contexts, it.context)}: {it.phrase}: {it.action}"
  )
}

// Four files with the same command, under languages and applications.
pub fn running_tests() -> List<Chosen> {
  [
    file("a.talon", "code.language: python / app: vscode / - / run tests: x"),
    file("b.talon", "code.language: rust / - / run tests: x"),
    file("c.talon", "code.language: python / - / run tests: x"),
    file("d.talon", "app: firefox / app: chrome / - / run tests: x"),
  ]
}

const small_numbers = """
  zero one two three four five six seven eight nine ten eleven twelve thirteen fourteen fifteen
  sixteen seventeen eighteen nineteen
  """

pub fn in_words(n: Int) -> Text {
  if n < 20 { return small_numbers.words().list()[n] }
  tens = "twenty thirty forty fifty sixty seventy eighty ninety".words().list()
  (lead, rest) = if n < 100 {
    (Text(tens[n / 10 - 2]), n % 10)
  } else {
    ("{in_words(n / 100)} hundred", n % 100)
  }

  if rest == 0 { lead } else { "{lead} {in_words(rest)}" }
}

const all_verbs = """
  open close move copy paste select delete find show hide fold split join run stop build test push
  pull merge jump mark swap wrap sort
  """

// There are up to 25.
pub fn verbs(count: Size) -> List<Text> { all_verbs.words().list()[..count].map(it => Text(it)) }

const alphabet = """
  air bat cap drum each fine gust harp sit jury crunch look made near odd pit quench red sun trap
  urge vest whale plex yank zip
  """

pub const twenty_spare_words = """
  poke, plum, pearl, moss, kiwi, jig, fudge, zap, nib, quill, wren, yodel, slurp, gecko, mango
  oomph, waltz, chirp, dwarf, fjord
  """

// Its first command is "{number} times", and 520 more end in one of those thousand numbers.
pub fn counted_commands() -> Vocabulary {
  var all = Vocabulary()
  add_list(edit all, "number", List.filled_by(1000, n => in_words(n)).join("\n"))
  add(edit all, `{number} times`)
  for verb in verbs(20) {
    for letter in alphabet.words() { add(edit all, "{verb} {letter} \{number}") }
  }

  all
}
