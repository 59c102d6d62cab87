// The slots in a command's action, such as "{number}" and "{number 2}". An action may be a snippet
// of code, so any other braces are left as they are.
import ./words

// `ordinal` is none where no number is written, which means the first.
pub data Slot { list: Text, ordinal: Int? }

pub fn Slot.text(self) -> Text {
  if @ordinal is some(number) { "\{{@list} {number}}" } else { "\{{@list}}" }
}

// Puts a text in the place of each slot that `text_for` has one for.
pub fn replaced(action: Str, text_for: fn(Slot) -> Text?) -> Text {
  var filled = "", rest: Str = action
  while rest.cut('{') is (before, some(after)) {
    filled += before
    if after.cut('}') is (inside, some(later))
        and read_slot(inside) is some(slot)
        and text_for(slot) is some(text) {
      filled += text
      rest = later
    } else {
      filled += "\{"
      rest = after
    }
  }

  filled + rest
}

pub fn mentions(action: Str, list: Str) -> Bool {
  replaced(action, slot => if slot.list == list { "" } else { none }) != action
}

fn read_slot(inside: Str) -> Slot? {
  (list, number) = inside.cut(' ')
  if not words.is_list_name(list) { return none }
  digits = number else return Slot { list, ordinal: none }
  ordinal = try digits.parse_digits(10)
  if ordinal > 0 { Slot { list, ordinal } } else { none }
}
