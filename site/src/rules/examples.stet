// Examples that the main search doesn't give: one command's two readings, and a clash's other
// phrases.
import ./clash { Clash }
import ./contexts { Id }
import ./network { Network, Spelling }
import ./phrase { Form, Token }
import ./quest { Quest, Wording }
import ./readings { Reading, are_different, is_reading }
import ./search { Match }
import ./vocabulary { Vocabulary }

// These are two ways for the command to take the same words.
pub spec fn is_read_twice(all: Vocabulary, id: Id, a: Reading, b: Reading) -> Bool {
  a.command == id
    and b.command == id
    and is_reading(all, a)
    and is_reading(all, b)
    and a.words() == b.words()
    and are_different(a, b)
}

// Finds words that fill a command's slots in two ways. With `said`, no other words will do.
pub fn two_readings(all: Vocabulary, id: Id, said: Str? = none) -> Match? {
  claim if result is some(found) { found.commands() == [id, id] }
  claim if result is none {
    every a: Reading {
      every b: Reading {
        if is_read_twice(all, id, a, b) { said is some(words) and a.words() != words }
      }
    }
  }

  if is_read_one_way(all, all.commands[id].phrase.forms) { return none }
  own = Frozen.of(Network(all, [id], :words))
  var wanted = Quest { whole: own, rivals: [own], commands: [id, id], wants_different: true }
  if said is some(words) {
    wanted.listed = [Wording.of(:words, words, words)]
    wanted.wants_listed = true
  }

  wanted.first()
}

// Most commands plainly have one reading, which saves a walk through their lists. Each piece is one
// word, but for a slot at the end, and any two forms part at plain words or where one of them ends.
fn is_read_one_way(all: Vocabulary, forms: [Form]) -> Bool {
  forms.all(form => is_word_by_word(all, form))
    and forms.all(a => forms.all(b => not part_at_a_slot(a, b)))
}

fn is_word_by_word(all: Vocabulary, form: [Token]) -> Bool {
  every at, token in form {
    match token {
      :word(word) => not word.has(' ')
      :slot(name) =>
        at == form.size - 1 or all.lists[name].entries.all(it => not it.spoken.has(' '))
    }
  }
}

fn part_at_a_slot(a: [Token], b: [Token]) -> Bool {
  at = a.common_prefix(b).size
  at < a.size and at < b.size and (a[at] is :slot(_) or b[at] is :slot(_))
}

// Returns up to `limit` more examples of a clash, each in words of its own.
pub fn others(all: Vocabulary, known: Clash, limit: Size) -> List<Clash> {
  spelling: Spelling = if known.kind.is_guess() { :sounds_and_words } else { :words }
  commands = known.readings().map(reading => reading.command)
  networks = commands.map(id => Frozen.of(Network(all, [id], spelling)))
  var wanted = Quest {
    whole: networks[0],
    rivals: networks[1..],
    commands,
    wants_different: known.is_internal(),
  }

  var shown: List<Clash> = [known]
  while shown.size <= limit {
    wanted.listed = shown.map(it => Wording.of(spelling, it.whole.said(), it.rival_said()))
    example = wanted.first() else break
    found = clash.confirm(all, known.kind, example) else panic("its commands can be together")
    if shown.any(it => it.is_worded_like(found)) { panic("the search gave an example again") }
    shown.push(found)
  }

  shown[1..]
}
