// A command's phrase, such as "go (up | down) [{number}]", and the forms that it can take.
import unicode
import ./words { Refusal, refusal }

// Brackets multiply, so a phrase that has more forms than this is refused. Slots don't count.
const max_forms = 256
const max_marks = 200
const signs = "[]()|"

// One piece of a phrase as it's written.
pub type Mark = word(Text) | slot(list: Text) | sign(Char)

pub type Token = word(Text) | slot(list: Text)

// One way through a phrase's brackets, such as "go up {number}".
pub type Form = List<Token>

// With a "^" at its start, nothing is said before a command. With a "$" at its end, nothing after.
pub data Anchors { at_start: Bool = false, at_end: Bool = false }

pub type Phrase {
  pub readonly marks: List<Mark>,
  pub readonly forms: List<Form>,
  pub readonly anchors: Anchors,
}
  // Something has to be said, and no form has a slot that the written phrase lacks.
  claim every form in @forms { not form.is_empty() }
  claim has_slots_from(@marks, @forms)

spec fn has_slots_from(marks: [Mark], forms: [Form]) -> Bool {
  every form in forms {
    every token in form {
      if token is :slot(list) { marks.has(:slot(list)) }
    }
  }
}

spec fn are_words(marks: [Mark]) -> Bool {
  every mark in marks { mark is :word(_) }
}

// Plain words can be said in just one way, which is as they're written.
spec fn is_only_form(forms: [Form], marks: [Mark]) -> Bool {
  forms is [form]
    and form.size == marks.size
    and every at, mark in marks { mark is :word(word) and form[at] == :word(word) }
}

pub fn parse(typed: Str) -> Phrase {
  whole = unicode.trim(typed)
  rest = whole.strip_prefix("^") else whole
  inside = rest.strip_suffix("$") else rest
  if inside.has('^') { fail refusal("A “^” can only be at the very start.") }
  if inside.has('$') { fail refusal("A “$” can only be at the very end.") }
  anchors = Anchors { at_start: whole.starts_with("^"), at_end: rest.ends_with("$") }
  Phrase.of(read_marks(inside), anchors)
}

pub fn Phrase.of(marks: [Mark], anchors: Anchors) -> Phrase {
  claim if succeeds and are_words(marks) { is_only_form(result.forms, marks) }

  if marks.is_empty() { fail refusal("Write the words that you’ll say.") }
  if marks.size > max_marks { fail refusal("That’s too long to say in one breath.") }
  var at: Size = 0
  forms = read_choices(marks, edit at)
  if marks.get(at) is some(:sign(stray)) { fail refusal("This “{stray}” has nothing to close.") }
  if forms.any(form => form.is_empty()) {
    fail refusal("Some part has to be said, so it can’t all be optional.")
  }

  Phrase { marks, forms, anchors }
}

pub Phrase is Shown, FromText {
  misfit = "must be a phrase"

  fn read(text: Str) -> Phrase? {
    parse(text) catch _ { return none }
  }

  fn text(self) -> Text {
    inside = List.filled_by(@marks.size, at => "{@space_before(at)}{@marks[at].text()}").join("")
    "{if @anchors.at_start { "^" } else { "" }}{inside}{if @anchors.at_end { "$" } else { "" }}"
  }
}

pub fn Phrase.space_before(self, at: Size) -> Str {
  is_tight = at == 0 or @marks[at - 1] is :sign('[' | '(') or @marks[at] is :sign(']' | ')')
  if is_tight { "" } else { " " }
}

// The names of the word lists that fill its slots.
pub fn Phrase.lists(self) -> List<Text> {
  @marks.filter_map(mark => if mark is :slot(list) { some(copy list) } else { none })
}

pub fn Mark.text(self) -> Text {
  match self {
    :word(word) => word
    :slot(list) => "\{{list}}"
    :sign(sign) => "{sign}"
  }
}

fn read_marks(typed: Str) -> List<Mark> {
  var marks = List<Mark>(), rest: Str = typed
  loop {
    end = rest.bytes.find_where(c => c == '{' or c == '}' or signs.has(c)) else rest.size
    for word in words.split(rest[..end]) { marks.push(:word(word)) }
    if end == rest.size { return marks }

    if rest[end] == '}' { fail refusal("This “}” has nothing to close.") }
    if rest[end] == '{' {
      (name, after) = rest[end + 1..].cut('}')
      marks.push(read_slot(name))
      rest = after else fail refusal("A “\{” is never closed.")
    } else {
      marks.push(:sign(Char(rest[end])))
      rest = rest[end + 1..]
    }
  }
}

fn read_slot(typed: Str) -> Mark {
  name = typed.trim().lower_ascii()
  if not words.is_list_name(name) {
    fail refusal("Put a word list’s name between the braces, as in \{number}.")
  }

  :slot(name)
}

// Reads "a | b | c", up to a closing bracket or the end.
fn read_choices(marks: [Mark], edit at: Size) -> List<Form> fails Refusal {
  claim if succeeds and old at == 0 and are_words(marks) {
    at == marks.size and is_only_form(result, marks)
  }

  claim if succeeds { has_slots_from(marks, result) }

  var forms = Set<Form>()
  loop {
    invariant has_slots_from(marks, forms.keys())
    invariant if old at == 0 and are_words(marks) { at == 0 and forms.is_empty() }

    start = at
    for form in read_sequence(marks, edit at) { _ = forms.add(form) }

    if at == start {
      fail refusal("Brackets can’t be empty, and nor can either side of a “|”.")
    }

    if marks.get(at) is not some(:sign('|')) { return limited(forms.keys()) }
    at += 1
  }
}

fn read_sequence(marks: [Mark], edit at: Size) -> List<Form> fails Refusal {
  claim if succeeds and old at == 0 and are_words(marks) {
    at == marks.size and is_only_form(result, marks)
  }

  claim if succeeds { has_slots_from(marks, result) }

  var forms: List<Form> = [[]]
  while marks.get(at) is some(mark) and mark is not :sign('|' | ']' | ')') {
    at += 1
    endings: List<Form> = match mark {
      :word(word) => [[:word(word)]]
      :slot(list) => [[:slot(list)]]
      :sign(opening) => read_brackets(marks, edit at, opening)
    }

    // In "go [up] [up]" two ways through come to one form, which only counts once.
    forms = limited(Set.of(forms.flat_map(form => endings.map(ending => form + ending))).keys())
  }

  forms
}

fn read_brackets(marks: [Mark], edit at: Size, opening: Char) -> List<Form> fails Refusal {
  claim if succeeds { has_slots_from(marks, result) }

  var forms = read_choices(marks, edit at)
  closing: Char = if opening == '[' { ']' } else { ')' }
  if marks.get(at) != some(:sign(closing)) { fail refusal("A “{opening}” is never closed.") }
  at += 1
  if opening == '[' { forms.insert(0, []) }
  forms
}

fn limited(take forms: List<Form>) -> List<Form> fails Refusal {
  if forms.size > max_forms {
    fail refusal("Its brackets give more than {max_forms} forms. Move some choices to a word list.")
  }

  forms
}
