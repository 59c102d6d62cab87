// Reads Talon's files. What they do to a register is for importing.stet to say.
import unicode
import ./headers { Header, Level, nesting_keys }
import ./phrase { Phrase }
import ./vocabulary
import ./word_lists { Entry }
import ./words { refusal }

// What can run an action without being said, as in "parrot(pop):".
const unspoken_triggers: List<Text> = ["key", "parrot", "noise", "face", "gamepad", "deck"]

// Why a whole file can't be taken.
pub data BadFile { line: Int?, reason: Text }

pub data Line { number: Int, text: Text }

// A command as it's written: its first line, and the indented ones below that.
pub data Block { first: Line, rest: List<Text> = [] }

// A key can have several values, so there's one of `headers` for each combination of them.
pub data Script { headers: List<Header>, blocks: List<Block> }

pub fn read_script(text: Str) -> Script fails BadFile {
  (header, body) = sections(text)
  var blocks = List<Block>()
  for line in body {
    if is_indented(line) and blocks.last() is some(last) and not is_indented(last.first) {
      blocks[blocks.size - 1].rest.push(line.text.trim())
    } else {
      blocks.push(Block { first: line })
    }
  }

  Script { headers: read_headers(header), blocks: blocks.filter(it => not is_setting(it.first)) }
}

// `line` is the header's.
pub data ListFile { name: Text, entries: List<Entry>, line: Int }

pub fn read_list(text: Str) -> ListFile fails BadFile {
  (header, body) = sections(text)
  at = header.find_where(line => line.text.cut(':').0.trim() == "list") else fail BadFile {
    line: 1,
    reason: "It needs a header such as “list: user.letter”, and then “-”.",
  }

  if header.size > 1 {
    fail bad(header[if at == 0 { 1 } else { 0 }], "Its header says more than the list’s name.")
  }

  var entries = Map<Text, Entry>()
  for line in body {
    word_lists.add_line(edit entries, without_quotes(line.text)) catch e {
      fail bad(line, e.message)
    }
  }

  name = list_name(header[at].text.cut(':').1 else "")
  vocabulary.check_list(name, entries.values()) catch e { fail bad(header[at], e.message) }
  ListFile { name, entries: entries.values(), line: header[at].number }
}

fn without_quotes(line: Str) -> Text {
  (said, some(value)) = line.cut(':') else return line
  for quote in [`"`, "'"] {
    if value.trim().strip_prefix(quote)?.strip_suffix(quote) is some(inside) {
      return "{said}:{inside}"
    }
  }

  line
}

// Returns the header and the body, without blank lines and comments.
fn sections(text: Str) -> (List<Line>, List<Line>) {
  var lines = List<Line>()
  for index, line in text.replace("\r\n", "\n").replace("\r", "\n").lines() {
    content = unicode.trim(line)
    if content.is_empty() or content.starts_with("#") { continue }
    lines.push(Line { number: index + 1, text: line })
  }

  dash =
    lines.find_where(it => it.text.trim() == "-" and not is_indented(it)) else return ([], lines)
  (lines[..dash], lines[dash + 1..])
}

fn is_indented(line: Line) -> Bool { line.text.starts_with(" ") or line.text.starts_with("\t") }

// A key's name can have a colon or a bracket in it, as in "key(f9:down):" and "key(ctrl-)):".
fn is_setting(line: Line) -> Bool {
  (name, some(after)) = line.text.cut('(') else return false
  (inside, some(later)) = after.cut(')') else return false
  if unspoken_triggers.has(name) {
    return (later.strip_prefix(")") else later).trim().starts_with(":")
  }

  name is "tag" | "settings" and inside.is_blank() and later.trim().starts_with(":")
}

fn read_headers(lines: [Line]) -> List<Header> fails BadFile {
  var values = Map<Text, List<Text>>(), switch = ""
  for line in lines {
    (before, after) = line.text.cut(':')
    lead = before.words().list()
    if lead.first() == "not" {
      fail bad(line, "A header line that begins with “not” can’t be followed.")
    }

    is_joined = lead.first() == "and"
    if lead.last() is some(key) and nesting_keys.has(key) and after is some(value) {
      if is_joined { fail bad(line, "A header can’t have “and” before “{key}”.") }
      if lead.size == 1 {
        if unicode.trim(value).is_empty() { fail bad(line, "“{key}” needs a value.") }
        values.get_or_insert(key, []).push(unicode.trim(value))
        continue
      }
    }

    condition = lead.join(" ") + if after is some(value) { ": {value.trim()}" } else { "" }
    if switch.is_empty() {
      switch = condition.strip_prefix("and ") else condition
    } else {
      switch += if is_joined { " {condition}" } else { ", {condition}" }
    }
  }

  var found: List<Header> = [[]]
  for key in nesting_keys {
    if values.get(key) is some(names) { found = nested(found, names.map(name => Level(key, name))) }
  }

  if switch.is_empty() { found } else { nested(found, [Level.of_switch(switch.trim())]) }
}

fn nested(outer: [Header], choices: [Level]) -> List<Header> {
  outer.flat_map(header => choices.map(level => header + [copy level]))
}

fn bad(line: Line, reason: Str) -> BadFile { BadFile { line: line.number, reason } }

pub fn Block.phrase(self) -> Phrase {
  if is_indented(@first) {
    fail refusal("It’s indented, but there’s no command above it.")
  }

  (said, some(_)) =
    @first.text.cut(':') else fail refusal("A command needs a colon after its phrase.")
  if said.has('+') or said.has('*') { fail refusal("A repeat (“+” or “*”) can’t be imported.") }
  phrase.parse(with_slots(said).0)
}

pub fn Block.action(self) -> Text {
  first = Text((@first.text.cut(':').1 else "").trim())
  ([first] + @rest).join("\n").trim()
}

// The lists that its phrase needs, even if it's refused for something else.
pub fn Block.lists(self) -> List<Text> { with_slots(@first.text.cut(':').0).1.keys() }

// Rewrites Talon's lists and captures as slots, and returns their names too.
fn with_slots(said: Str) -> (Text, Set<Text>) {
  var written = "", names = Set<Text>(), rest: Str = said
  while rest.bytes.find_where(c => c is '<' | '{') is some(at) {
    (inside, some(after)) = rest[at + 1..].cut(if rest[at] == '<' { '>' } else { '}' }) else break
    name = list_name(inside)
    if words.is_list_name(name) { _ = names.add(name) }
    written += "{rest[..at]}\{{name}}"
    rest = after
  }

  (written + rest, names)
}

fn list_name(written: Str) -> Text {
  name = written.trim().lower_ascii()
  name.strip_prefix("user.") else name
}
