// Short labels, which pick a row when they're typed or spelled aloud.
//
// A command, a context or a word list has letters that come from its id, so they stay the same
// through any sort, search or reload. Other rows come and go, and are numbered where they're shown.
import ./contexts { Id }
import ./vocabulary { Vocabulary }

// A label ends with two letters from a to t. After the first 400, letters from u to z go in front.
// So a label is known to be complete without a pause or an Enter.
const ending_letters = 20
const leading_letters = 6
const short_labels = ending_letters * ending_letters

pub fn label(id: Id) -> Text { letters(id).utf8_lossy() }

fn letters(id: Id) -> List<u8> {
  leading(id / short_labels)
    + [ending(id % short_labels / ending_letters), ending(id % ending_letters)]
}

fn ending(digit: Size) -> u8 { 'a' + u8(digit) }

fn leading(number: Size) -> List<u8> {
  decreases number
  claim result.is_empty() == (number == 0)
  claim every letter in result { 'u' <= letter <= 'z' }

  if number == 0 { return [] }
  leading((number - 1) / leading_letters) + ['u' + u8((number - 1) % leading_letters)]
}

pub fn is_complete(typed: [u8]) -> Bool { typed.count(letter => letter < 'u') >= 2 }

// No label is the same as another, or the start of another, so typing one can't pick a wrong row.
pub proof fn labels_are_apart(a: Id, b: Id) {
  claim if letters(a) returns first and letters(b) returns second and second.starts_with(first) {
    a == b
  }

  leading_is_unique(a / short_labels, b / short_labels)
}

proof fn leading_is_unique(a: Size, b: Size) {
  decreases a
  claim if leading(a) returns first and leading(b) returns second and first == second { a == b }

  if a > 0 and b > 0 {
    leading_is_unique((a - 1) / leading_letters, (b - 1) / leading_letters)
  }
}

// Spells a label in the person's own alphabet, if they have a word list called "letter".
pub fn spelled(all: Vocabulary, typed: Str) -> Text? {
  alphabet = try all.lists.get("letter")
  var said = List<Text>()
  for letter in typed.chars {
    said.push((try alphabet.entries.first_where(it => it.value == "{letter}")).spoken)
  }

  said.join(" ")
}

// Numbers all have as many digits as the last, for the same reason.
pub fn number(position: Size, count: Size) -> Text { (position + 1).zero_pad("{count}".size) }

expect [0, 1, 20, 399, 400, 2799, 2800].map(id => label(id))
  == ["aa", "ab", "ba", "tt", "uaa", "ztt", "uuaa"]

expect number(8, 9) == "9" and number(0, 10) == "01" and number(99, 100) == "100"

test "a label is complete at its last letter, and no sooner" (id: Id) {
  typed = label(id)
  for size in 0..=typed.size { expect is_complete(typed[..size]) == (size == typed.size) }
}
