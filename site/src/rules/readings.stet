// Expands a command into the things that can be said for it.
import ./action_slots { Slot }
import ./contexts { Id }
import ./phrase { Form, Phrase, Token }
import ./vocabulary { Vocabulary }

// Counting stops here, since a few slots in a row would soon overflow.
pub const countless = 1_000_000_000

// One way to say a command. `pieces` has what's said for each token of the form.
pub data Reading { command: Id, form: Form, pieces: List<Text> }

pub fn Reading.said(self) -> Text { @pieces.join(" ") }

// The same, for claims about readings of any length.
pub spec fn Reading.words(self) -> [u8] { @pieces.join(" ") }

// An entry that was taken for a slot.
pub data Filling { list: Text, entry: Text }

// The entries that a form takes, in the order said.
pub spec fn taken(form: [Token], pieces: [Text]) -> [Filling] {
  decreases form.size

  (some(token), some(piece)) = (form.last(), pieces.last()) else return []
  earlier = taken(form[..form.size - 1], pieces[..pieces.size - 1])
  if token is :slot(list) { earlier + [Filling { list, entry: piece }] } else { earlier }
}

pub fn Reading.fillings(self) -> List<Filling> {
  require @form.size == @pieces.size
  claim result == taken(@form, @pieces)

  var found = List<Filling>()
  for at, token in @form {
    if token is :slot(list) { found.push(Filling { list, entry: @pieces[at] }) }
  }

  found
}

// They're more than two ways through one command's brackets.
pub spec fn are_different(a: Reading, b: Reading) -> Bool {
  a.command != b.command or taken(a.form, a.pieces) != taken(b.form, b.pieces)
}

// The command really can be said this way.
pub spec fn is_reading(all: Vocabulary, reading: Reading) -> Bool {
  command = all.commands.get(reading.command) else return false
  command.phrase.forms.has(reading.form)
    and reading.pieces.size == reading.form.size
    and every at, token in reading.form {
      match token {
        :word(word) => reading.pieces[at] == word
        :slot(name) => all.lists.get(name) is some(list)
          and any entry in list.entries { entry.spoken == reading.pieces[at] }
      }
    }
}

pub fn Reading.is_valid(self, all: Vocabulary) -> Bool {
  claim result == is_reading(all, self)

  command = all.commands.get(@command) else return false
  if not command.phrase.forms.has(@form) or @pieces.size != @form.size { return false }
  every at, token in @form { accepts(all, token, @pieces[at]) }
}

fn accepts(all: Vocabulary, token: Token, said: Str) -> Bool {
  match token {
    :word(word) => word == said
    :slot(name) => (all.lists.get(name) else return false).entries.any(it => it.spoken == said)
  }
}

// Returns the command's action with its slots filled. "{number}" is the first number that was said,
// and "{number 2}" is the second. One that wasn't said is left blank.
pub fn Reading.action(self, all: Vocabulary) -> Text {
  action_slots.replaced(all.commands[@command].action, slot => @value_for(all, slot))
}

// It's none for a list that the phrase doesn't have.
fn Reading.value_for(self, all: Vocabulary, slot: Slot) -> Text? {
  name = slot.list
  if not all.commands[@command].phrase.lists().has(name) { return none }
  var remaining = slot.ordinal else 1
  for at, token in @form {
    if token != :slot(name) { continue }
    if remaining == 1 {
      return all.lists[name].entries.first_where(it => it.spoken == @pieces[at])?.value
    }

    remaining -= 1
  }

  ""
}

// The number of ways to say a phrase, up to `countless`.
pub fn count(all: Vocabulary, phrase: Phrase) -> Int {
  min(phrase.forms.sum(form => count_form(all, form)), countless)
}

fn count_form(all: Vocabulary, form: Form) -> Int {
  var ways = 1
  for token in form {
    if token is :slot(name) { ways = min(ways * all.lists[name].entries.size, countless) }
  }

  ways
}

// Returns up to `limit` ways to say a command. The forms take turns, so that a few show them all.
pub fn expand(all: Vocabulary, id: Id, limit: Size) -> List<Reading> {
  var found = List<Reading>()
  for round in 0..limit {
    for form in all.commands[id].phrase.forms {
      if found.size == limit { return found }
      if round < count_form(all, form) {
        found.push(Reading { command: id, form, pieces: fill(all, form, round) })
      }
    }
  }

  found
}

// The slots count up as an odometer's wheels do.
fn fill(all: Vocabulary, form: Form, number: Int) -> List<Text> {
  var pieces = List<Text>(), rest = number
  for token in reverse form {
    match token {
      :word(word) => pieces.push(word)
      :slot(name) => {
        entries = all.lists[name].entries
        pieces.push(entries[rest % entries.size].spoken)
        rest /= entries.size
      }
    }
  }

  pieces.reversed()
}
