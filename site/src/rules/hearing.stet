// Every way that one utterance could be taken.
import ./clash { Clash, Kind, is_heard, is_real }
import ./clashes { Index, collides_with, index_stays_fresh }
import ./contexts { Id, is_situation }
import ./examples
import ./network { Spelling }
import ./phrase { Anchors, Term, Phrase, Token }
import ./proposals { reports }
import ./readings { Reading, are_different, is_reading }
import ./sounds
import ./vocabulary { Command, Vocabulary, are_active, are_chainable }
import ./walks { Match }

part proofs/hearing

// How the words are heard, and the kind of clash that a command with just those words would have.
pub table HeardAs | clash_kind: Kind {
  one_command     | :duplicate
  two_in_a_row    | :chain
  guess           | :sound_alike
}

table heard_as(clash_kind: Kind) -> HeardAs {
  :duplicate   => :one_command
  :chain       => :two_in_a_row
  :sound_alike => :guess
}

pub data Hearing { kind: HeardAs, readings: List<Reading>, situation: List<Id> }

// These are real ways to say their commands, which can be active at once, along with `context`.
// If there are two, they can be said in a row.
spec fn is_possible(all: Vocabulary, context: Id, hearing: Hearing) -> Bool {
  is_situation(all.contexts, hearing.situation)
    and hearing.situation.has(context)
    and (if hearing.readings[..] is [first, second] {
      are_chainable(all, first.command, second.command)
    })
    and every reading in hearing.readings { is_heard(all, reading, hearing.situation) }
}

// One command or two come to the very words that were said. A guess is one that doesn't.
spec fn fits(said: [Text], hearing: Hearing) -> Bool {
  match (hearing.kind, hearing.readings[..]) {
    (:one_command, [one]) => one.words() == said.join(" ")
    (:two_in_a_row, [first, second]) => first.words() + " " + second.words() == said.join(" ")
    (:guess, [one]) => one.words() != said.join(" ")
    else => false
  }
}

spec fn is_due(all: Vocabulary, said: [Text], context: Id, hearing: Hearing) -> Bool {
  is_possible(all, context, hearing)
    and fits(said, hearing)
    and (hearing.kind != :guess
      or sounds.are_alike(Spelling.sounds.of(said), Spelling.sounds.of(hearing.readings[0].pieces)))
}

// It's the same commands, heard in the same way, though an exact hearing will do for a guess.
spec fn stands_for(shown: Hearing, due: Hearing) -> Bool {
  (shown.kind == due.kind or (shown.kind == :one_command and due.kind == :guess))
    and shown.readings.size == due.readings.size
    and every at, reading in shown.readings { reading.command == due.readings[at].command }
}

// Two of these are one command's, and fill its slots in different ways.
spec fn shows_twice(hearings: [Hearing], id: Id) -> Bool {
  any one in hearings {
    any other in hearings { are_two_readings(one, other, id) }
  }
}

spec fn are_two_readings(one: Hearing, other: Hearing, id: Id) -> Bool {
  (:one_command, [a], :one_command, [b]) =
    (one.kind, one.readings[..], other.kind, other.readings[..]) else return false
  a.command == id and b.command == id and are_different(a, b)
}

// Returns a hearing for each set of commands that the words fit, and two if one reads them twice.
pub fn hear(all: Vocabulary, said: [Text], context: Id, index: Index) -> List<Hearing> {
  require not all.commands.has(all.next_id)
  claim if succeeds {
    every shown in result { is_possible(all, context, shown) and fits(said, shown) }
  }

  // No way to hear it is left out.
  claim if succeeds and index.knows_all(all) {
    every due: Hearing {
      if is_due(all, said, context, due) {
        any shown in result { stands_for(shown, due) }
      }
    }
  }

  // Nor is a command's second reading.
  claim if succeeds and index.knows_all(all) {
    every id: Id {
      every one: Hearing {
        every other: Hearing {
          if is_due(all, said, context, one)
              and is_due(all, said, context, other)
              and are_two_readings(one, other, id) {
            shows_twice(result, id)
          }
        }
      }
    }
  }

  found = by_commands(all, said, context, index)
  var hearings = List<Hearing>()
  for at, hearing in found {
    invariant every shown in hearings { is_possible(all, context, shown) and fits(said, shown) }
    invariant every done in found[..at] { is_shown_fully(all, hearings, done) }

    spec before = hearings
    more = with_second_reading(all, hearing)
    hearings.extend(more)
    prove every done in found[..at] { is_shown_fully(all, hearings, done) } by {
      stays_shown(all, before, hearings, done)
    }

    proof stays_shown(all, more, hearings, hearing)
  }

  prove every id: Id {
    every one: Hearing {
      every other: Hearing {
        if index.knows_all(all)
            and is_due(all, said, context, one)
            and is_due(all, said, context, other)
            and are_two_readings(one, other, id) {
          shows_twice(hearings, id)
        }
      }
    }
  } by {
    example = Match { whole: one.readings[0], parts: other.readings }
    prove are_active(all, example.commands(), one.situation)
    prove examples.is_read_twice(all, id, example)
    prove every shown in found {
      if stands_for(shown, one) {
        shown.kind == :one_command
          and shown.readings[0].command == id
          and not examples.has_one_reading_of(all, id, shown.readings[0].words())
      }
    }
  }

  hearings
}

// Returns two hearings in place of one, if its command can fill its slots with the words in two
// ways.
fn with_second_reading(all: Vocabulary, hearing: Hearing) -> List<Hearing> {
  claim every shown in result { is_as_good(all, shown, hearing) }
  claim is_shown_fully(all, result, hearing)

  if hearing.kind != :one_command { return [hearing] }
  [known] = hearing.readings[..] else panic("one command has one reading")
  words = known.said()
  found = examples.two_readings(all, known.command, said: words) else return [hearing]
  both = clash.confirm(all, :duplicate, found) else panic("the command can be active")
  if both.whole.said() != words { panic("the search gave an example with other words") }
  [Hearing { ..hearing, readings: [both.whole] }, Hearing { ..hearing, readings: both.parts }]
}

// The utterance is tried as a new command in `context`, and each of its clashes is a way to hear
// it.
fn by_commands(all: Vocabulary, said: [Text], context: Id, index: Index) -> List<Hearing> {
  require not all.commands.has(all.next_id)
  claim if succeeds {
    every shown in result { is_possible(all, context, shown) and fits(said, shown) }
  }

  claim if succeeds and index.knows_all(all) {
    every due: Hearing {
      if is_due(all, said, context, due) {
        any shown in result { stands_for(shown, due) }
      }
    }
  }

  var trial = copy all
  spoken = Phrase.of(said.map(word => Term.word(word)), Anchors {})
  prove spoken.forms == [said.map(word => Token.word(word))]
  id = trial.save_command(none, Command { phrase: spoken, action: "", context })
  prove id == all.next_id and is_trial(all, trial, said, context)
  proof index_stays_fresh(index, all, trial, id)

  found = clashes.involving(trial, id, index)
  var hearings = List<Hearing>()
  for at, one in found {
    invariant every shown in hearings { is_possible(all, context, shown) and fits(said, shown) }
    invariant every done in found[..at] {
      if is_about(done, id) {
        any shown in hearings { is_hearing_of(done, id, shown) }
      }
    }

    if as_hearing(one, id) is some(hearing) {
      proof is_sound(all, trial, said, context, one, hearing)
      hearings.push(hearing)
    }
  }

  prove every due: Hearing {
    if index.knows_all(all) and is_due(all, said, context, due) {
      any shown in hearings { stands_for(shown, due) }
    }
  } by {
    example = as_example(id, said, due)
    is_a_collision(all, trial, said, context, due)
    prove reports(found, due.kind.clash_kind, example)
    prove every one in found {
      if one.key().covers(due.kind.clash_kind, example.commands()) {
        is_about(one, id) and every shown in hearings {
          if is_hearing_of(one, id, shown) { stands_for(shown, due) }
        }
      }
    }
  }

  hearings
}

fn as_hearing(found: Clash, id: Id) -> Hearing? {
  claim (result is not none) == is_about(found, id)
  claim if result is some(hearing) { is_hearing_of(found, id, hearing) }

  is_whole = found.whole.command == id

  // A longer command that only begins or ends with the utterance isn't a way to hear it.
  if found.kind == :chain and not is_whole { return none }
  readings = if is_whole { copy found.parts } else { [copy found.whole] }
  Hearing { kind: heard_as(found.kind), readings, situation: found.situation }
}
