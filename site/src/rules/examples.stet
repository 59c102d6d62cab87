// Examples that the main search doesn't give: one command's two readings, and a clash's other
// phrases.
import ./clash { Clash, Kind, collide, is_real }
import ./contexts { Id }
import ./example_search { ExampleQuery, Wording }
import ./network {
  Network, Spelling, has_its_sounds_and_words, has_the_same_words, says_what_it_knows,
}
import ./phrase { Form, Token }
import ./readings { Reading, are_different, is_reading }
import ./sounds
import ./vocabulary { Vocabulary }
import ./walks { Match }
import ./word_lists { Entry }

part proofs/examples

// It's two ways for the command to take the same words.
pub spec fn is_read_twice(all: Vocabulary, id: Id, example: Match) -> Bool {
  opaque

  collide(all, :duplicate, example) and example.commands() == [id, id]
}

pub spec fn has_one_reading(all: Vocabulary, id: Id) -> Bool {
  opaque

  every example: Match { not is_read_twice(all, id, example) }
}

pub spec fn has_one_reading_of(all: Vocabulary, id: Id, said: [u8]) -> Bool {
  opaque

  every example: Match {
    not (is_read_twice(all, id, example) and example.whole.words() == said)
  }
}

// Finds words that fill a command's slots in two ways. With `said`, no other words will do.
pub fn two_readings(all: Vocabulary, id: Id, said: Str? = none) -> Match? {
  claim if result is some(found) { found.commands() == [id, id] }
  claim if result is none and said is none { has_one_reading(all, id) }
  claim if result is none and said is some(words) { has_one_reading_of(all, id, words) }

  if is_read_one_way(all, all.commands[id].phrase.forms) {
    proof needs_no_walk(all, id, said else "")
    return none
  }

  own = Frozen.of(Network(all, [id], :words))
  var wanted = ExampleQuery { whole: own, rivals: [own], commands: [id, id], wants_different: true }
  if said is some(words) {
    wanted.listed = [Wording.of(words, words)]
    wanted.wants_listed = true
  }

  found = wanted.first()
  if found is none {
    proof misses_no_reading(all, wanted, id, said else "")
  }

  found
}

// Most commands plainly have one reading, which saves a walk through their lists. It's clear where
// each piece ends, and any two forms part at plain words or where one of them ends.
fn is_read_one_way(all: Vocabulary, forms: [Form]) -> Bool {
  forms.all(form => has_clear_edges(all, form))
    and forms.all(a => forms.all(b => not part_at_a_slot(a, b)))
}

fn has_clear_edges(all: Vocabulary, form: [Token]) -> Bool {
  every at, token in form {
    match token {
      :word(word) => not word.has(' ')
      :slot(name) => at == form.size - 1 or not may_run_into(all.lists[name].entries, form[at + 1])
    }
  }
}

// An entry of several words may have the next token's word among its later ones.
fn may_run_into(entries: [Entry], next: Token) -> Bool {
  inside = if next is :word(word) { " {word}" } else { " " }
  entries.any(it => it.spoken.contains(inside))
}

fn part_at_a_slot(a: [Token], b: [Token]) -> Bool {
  at = a.common_prefix(b).size
  at < a.size and at < b.size and (a[at] is :slot(_) or b[at] is :slot(_))
}

// They're the same words on each side, however they're read.
pub spec fn are_worded_alike(kind: Kind, shown: Clash, example: Match) -> Bool {
  shown.whole.words() == example.whole.words()
    and (not kind.is_guess()
      or (example.parts[..] is [other] and shown.parts[0].words() == other.words()))
}

// The example is between the clash's commands, each in the same place, and collides in the same
// way.
pub spec fn is_example_of(all: Vocabulary, known: Clash, example: Match) -> Bool {
  collide(all, known.kind, example) and example.commands() == known.example().commands()
}

// Returns up to `limit` more examples of a clash, each in words of its own.
pub fn others(all: Vocabulary, known: Clash, limit: Size) -> List<Clash> {
  claim result.size <= limit
  claim every found in result { is_real(all, found) and found.key() == known.key() }
  claim are_all_different([known] + result)
  claim if result.size < limit { show_all(all, [known] + result, known) }

  spelling: Spelling = if known.kind.is_guess() { :sounds_and_words } else { :words }
  commands = known.readings().map(reading => reading.command)
  networks = commands.map(id => Frozen.of(Network(all, [id], spelling)))
  var wanted = ExampleQuery {
    whole: networks[0],
    rivals: networks[1..],
    commands,
    wants_different: known.is_internal(),
  }

  var shown: List<Clash> = [known]
  while shown.size <= limit {
    invariant is_about(all, wanted, known)
    invariant shown.size > 0
      and shown.size <= limit + 1
      and identical(shown[0], known)
      and are_all_different(shown)
    invariant every found in shown[1..] { is_real(all, found) and found.key() == known.key() }

    wanted.listed = shown.map(it => Wording.of(it.whole.said(), it.rival_said()))
    example = wanted.first() else {
      proof shows_all(all, wanted, shown, known)
      break
    }

    found = clash.confirm(all, known.kind, example) else panic("its commands can be together")
    if shown.any(it => it.is_worded_like(found)) { panic("the search gave an example again") }
    shown.push(found)
  }

  shown[1..]
}

pub spec fn are_all_different(shown: [Clash]) -> Bool {
  every later in 0..shown.size {
    every earlier in 0..later {
      not are_worded_alike(shown[earlier].kind, shown[earlier], shown[later].example())
    }
  }
}

// Every example of the clash has the words of one of these.
pub spec fn show_all(all: Vocabulary, shown: [Clash], known: Clash) -> Bool {
  every example: Match {
    if is_example_of(all, known, example) { is_among(known.kind, shown, example) }
  }
}

spec fn is_among(kind: Kind, shown: [Clash], example: Match) -> Bool {
  opaque

  any one in shown { are_worded_alike(kind, one, example) }
}
