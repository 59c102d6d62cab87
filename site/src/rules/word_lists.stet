// Word lists, whose entries fill the slots in a phrase.
import json { Json }
import ./contexts { Id }
import ./words { Refusal, refusal }

// Saying `spoken` puts `value` in the action.
pub data Entry { spoken: Text, value: Text }
pub data WordList { id: Id, entries: List<Entry> }
pub WordList is Json

// Reads a line for each entry, such as "fifteen: 15". An entry with no value stands for itself.
pub fn read_entries(typed: Str) -> List<Entry> {
  var entries = Map<Text, Entry>()
  for index, line in typed.lines() {
    if line.is_blank() { continue }
    add_line(edit entries, line) catch e { fail refusal("Line {index + 1}: {e.message}") }
  }

  entries.values()
}

pub fn add_line(edit entries: Map<Text, Entry>, line: Str) {
  entry = read_entry(line)
  if entries.has(entry.spoken) { fail refusal("“{entry.spoken}” is in the list already.") }
  entries[entry.spoken] = entry
}

fn read_entry(line: Str) -> Entry {
  (before, after) = line.cut(':')
  spoken = words.tidy(before)
  if spoken.is_empty() { fail refusal("Write what you’ll say before the colon.") }
  Entry { value: after?.trim() else spoken, spoken }
}

// They differ in nothing but their order.
pub fn are_same(a: [Entry], b: [Entry]) -> Bool { Set.of(a) == Set.of(b) }

pub fn write_entries(entries: [Entry]) -> Text { entries.map(write_entry).join("\n") }

fn write_entry(entry: Entry) -> Text {
  if entry.value == entry.spoken { entry.spoken } else { "{entry.spoken}: {entry.value}" }
}

test "entries are read from lines, and written back" {
  entries = read_entries("Twenty-One: 21\n\n colon : :\nmain\nnothing:")
  expect entries.map(it => "{it.spoken}={it.value}")
    == ["twenty one=21", "colon=:", "main=main", "nothing="]
  expect read_entries(write_entries(entries)) == entries
}

expect read_entries("a\n\nA: 2") fails Refusal { message: "Line 3: “a” is in the list already." }

expect read_entries(": 2") fails Refusal {
  message: "Line 1: Write what you’ll say before the colon.",
}
