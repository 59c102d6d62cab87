// A command's phrase, such as "go (up | down) [{number}]", and the forms that it can take.
import unicode
import ./words { Refusal, refusal }

// Brackets multiply, so a phrase that has more forms than this is refused. Slots don't count.
const max_forms = 256
const max_terms = 200
const signs = "[]()|"

// A word, a slot, a bracket or a bar, in a phrase as it's written.
pub type Term = word(Text) | slot(list: Text) | sign(Char)

pub type Token = word(Text) | slot(list: Text)

// One way through a phrase's brackets, such as "go up {number}".
pub type Form = List<Token>

// With a "^" at its start, nothing is said before a command. With a "$" at its end, nothing after.
pub data Anchors { at_start: Bool = false, at_end: Bool = false }

pub type Phrase {
  pub readonly terms: List<Term>,
  pub readonly forms: List<Form>,
  pub readonly anchors: Anchors,
}
  // Something has to be said, and no form has a slot that the written phrase lacks.
  claim every form in @forms { not form.is_empty() }
  claim has_slots_from(@terms, @forms)

spec fn has_slots_from(terms: [Term], forms: [Form]) -> Bool {
  every form in forms {
    every token in form {
      if token is :slot(list) { terms.has(:slot(list)) }
    }
  }
}

spec fn are_words(terms: [Term]) -> Bool {
  every term in terms { term is :word(_) }
}

// Plain words can be said in just one way, which is as they're written.
spec fn is_only_form(forms: [Form], terms: [Term]) -> Bool {
  forms is [form]
    and form.size == terms.size
    and every at, term in terms { term is :word(word) and form[at] == :word(word) }
}

pub fn parse(typed: Str) -> Phrase {
  whole = unicode.trim(typed)
  rest = whole.strip_prefix("^") else whole
  inside = rest.strip_suffix("$") else rest
  if inside.has('^') { fail refusal("A “^” can only be at the very start.") }
  if inside.has('$') { fail refusal("A “$” can only be at the very end.") }
  anchors = Anchors { at_start: whole.starts_with("^"), at_end: rest.ends_with("$") }
  Phrase.of(read_terms(inside), anchors)
}

pub fn Phrase.of(terms: [Term], anchors: Anchors) -> Phrase {
  claim if succeeds and are_words(terms) { is_only_form(result.forms, terms) }

  if terms.is_empty() { fail refusal("Write the words that you’ll say.") }
  if terms.size > max_terms { fail refusal("That’s too long to say in one breath.") }
  var at: Size = 0
  forms = read_choices(terms, edit at)
  if terms.get(at) is some(:sign(stray)) { fail refusal("This “{stray}” has nothing to close.") }
  if forms.any(form => form.is_empty()) {
    fail refusal("Some part has to be said, so it can’t all be optional.")
  }

  Phrase { terms, forms, anchors }
}

pub Phrase is Shown, FromText {
  misfit = "must be a phrase"

  fn read(text: Str) -> Phrase? {
    parse(text) catch _ { return none }
  }

  fn text(self) -> Text {
    inside = List.filled_by(@terms.size, at => "{@space_before(at)}{@terms[at].text()}").join("")
    "{if @anchors.at_start { "^" } else { "" }}{inside}{if @anchors.at_end { "$" } else { "" }}"
  }
}

pub fn Phrase.space_before(self, at: Size) -> Str {
  is_tight = at == 0 or @terms[at - 1] is :sign('[' | '(') or @terms[at] is :sign(']' | ')')
  if is_tight { "" } else { " " }
}

// The names of the word lists that fill its slots.
pub fn Phrase.lists(self) -> List<Text> {
  @terms.filter_map(term => if term is :slot(list) { some(copy list) } else { none })
}

pub fn Term.text(self) -> Text {
  match self {
    :word(word) => word
    :slot(list) => "\{{list}}"
    :sign(sign) => "{sign}"
  }
}

fn read_terms(typed: Str) -> List<Term> {
  var terms = List<Term>(), rest: Str = typed
  loop {
    end = rest.bytes.find_where(c => c == '{' or c == '}' or signs.has(c)) else rest.size
    for word in words.split(rest[..end]) { terms.push(:word(word)) }
    if end == rest.size { return terms }

    if rest[end] == '}' { fail refusal("This “}” has nothing to close.") }
    if rest[end] == '{' {
      (name, after) = rest[end + 1..].cut('}')
      terms.push(read_slot(name))
      rest = after else fail refusal("A “\{” is never closed.")
    } else {
      terms.push(:sign(Char(rest[end])))
      rest = rest[end + 1..]
    }
  }
}

fn read_slot(typed: Str) -> Term {
  name = typed.trim().lower_ascii()
  if not words.is_list_name(name) {
    fail refusal("Put a word list’s name between the braces, as in \{number}.")
  }

  :slot(name)
}

// Reads "a | b | c", up to a closing bracket or the end.
fn read_choices(terms: [Term], edit at: Size) -> List<Form> fails Refusal {
  claim if succeeds and old at == 0 and are_words(terms) {
    at == terms.size and is_only_form(result, terms)
  }

  claim if succeeds { has_slots_from(terms, result) }

  var forms = Set<Form>()
  loop {
    invariant has_slots_from(terms, forms.keys())
    invariant if old at == 0 and are_words(terms) { at == 0 and forms.is_empty() }

    start = at
    for form in read_sequence(terms, edit at) { _ = forms.add(form) }

    if at == start {
      fail refusal("Brackets can’t be empty, and nor can either side of a “|”.")
    }

    if terms.get(at) is not some(:sign('|')) { return limited(forms.keys()) }
    at += 1
  }
}

fn read_sequence(terms: [Term], edit at: Size) -> List<Form> fails Refusal {
  claim if succeeds and old at == 0 and are_words(terms) {
    at == terms.size and is_only_form(result, terms)
  }

  claim if succeeds { has_slots_from(terms, result) }

  var forms: List<Form> = [[]]
  while terms.get(at) is some(term) and term is not :sign('|' | ']' | ')') {
    at += 1
    endings: List<Form> = match term {
      :word(word) => [[:word(word)]]
      :slot(list) => [[:slot(list)]]
      :sign(opening) => read_brackets(terms, edit at, opening)
    }

    // In "go [up] [up]" two ways through come to one form, which only counts once.
    forms = limited(Set.of(forms.flat_map(form => endings.map(ending => form + ending))).keys())
  }

  forms
}

fn read_brackets(terms: [Term], edit at: Size, opening: Char) -> List<Form> fails Refusal {
  claim if succeeds { has_slots_from(terms, result) }

  var forms = read_choices(terms, edit at)
  closing: Char = if opening == '[' { ']' } else { ')' }
  if terms.get(at) != some(:sign(closing)) { fail refusal("A “{opening}” is never closed.") }
  at += 1
  if opening == '[' { forms.insert(0, []) }
  forms
}

fn limited(take forms: List<Form>) -> List<Form> fails Refusal {
  if forms.size > max_forms {
    fail refusal("Its brackets give more than {max_forms} forms. Move some choices to a word list.")
  }

  forms
}
