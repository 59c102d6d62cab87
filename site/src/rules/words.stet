// Spoken words, in the one spelling that everything else compares.
import unicode

// Something that was typed can't be taken. The message is a sentence for the person who typed it.
pub data Refusal { message: Text }

pub fn refusal(message: Str) -> Refusal { Refusal { message } }

// Capitals and hyphens can't be heard, so "X-Ray" is the words "x" and "ray".
pub fn split(typed: Str) -> List<Text> {
  var words = List<Text>(), word = ""
  for c in "{unicode.nfc(unicode.lower(typed))} ".chars {
    if is_in_word(c) {
      word.push_char(if c == '’' { '\'' } else { c })
    } else if not is_gap(c) {
      fail unspeakable(c)
    } else if not word.is_empty() {
      if word.replace("'", "").is_empty() { fail unspeakable('\'') }
      words.push(replace(edit word, ""))
    }
  }

  words
}

// Returns the words with one space between each two.
pub fn tidy(typed: Str) -> Text { split(typed).join(" ") }

// A list's name is never spoken, so it's kept to what is easy to type between braces.
pub fn is_list_name(name: Str) -> Bool {
  not name.is_empty() and name.bytes.all(c => c is 'a'..='z' | '_')
}

fn is_in_word(c: Char) -> Bool {
  unicode.is_letter(c) or unicode.mark_category(c) is not none or c == '\'' or c == '’'
}

fn is_gap(c: Char) -> Bool { c == '-' or unicode.trim("{c}").is_empty() }

fn unspeakable(c: Char) -> Refusal {
  if unicode.is_digit(c) {
    return refusal("Write numbers as you say them, such as “two” for 2.")
  }

  refusal("“{c}” can’t be spoken. Write it as a word.")
}

expect split("  Go\tX-Ray\u{a0}don’t ") == ["go", "x", "ray", "don't"]
expect tidy("CAFE\u{301}") == "caf\u{e9}"

expect split("tab 2") fails Refusal {
  message: "Write numbers as you say them, such as “two” for 2.",
}

expect split("what?") fails Refusal { message: "“?” can’t be spoken. Write it as a word." }
expect split("say '") fails Refusal { .. }
