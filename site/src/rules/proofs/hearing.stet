// Why the clashes of a trial command are just the ways to hear its words.
part of hearing

// It's the same vocabulary, with one more command that can only be said in these words.
spec fn is_trial(all: Vocabulary, trial: Vocabulary, said: [Text], context: Id) -> Bool {
  identical(trial.contexts, all.contexts)
    and identical(trial.lists, all.lists)
    and not all.commands.has(all.next_id)
    and (every other: Id {
      other == all.next_id or identical(trial.commands.get(other), all.commands.get(other))
    })
    and trial.commands.get(all.next_id) is some(command)
    and command.context == context
    and command.phrase.forms == [said.map(word => Token.word(word))]
}

spec fn is_about(found: Clash, id: Id) -> Bool { found.kind != :chain or found.whole.command == id }

spec fn is_hearing_of(found: Clash, id: Id, hearing: Hearing) -> Bool {
  hearing.kind.clash_kind == found.kind
    and hearing.situation == found.situation
    and hearing.readings == if found.whole.command == id { found.parts[..] } else { [found.whole] }
}

proof fn is_sound(
  all: Vocabulary,
  trial: Vocabulary,
  said: [Text],
  context: Id,
  found: Clash,
  hearing: Hearing,
) {
  require is_trial(all, trial, said, context), is_real(trial, found), found.involves(all.next_id)
  require is_about(found, all.next_id), is_hearing_of(found, all.next_id, hearing)
  claim is_possible(all, context, hearing) and fits(said, hearing)

  says_just_that(all, trial, said, context, found.whole)
  says_just_that(all, trial, said, context, found.parts[0])
}

proof fn says_just_that(
  all: Vocabulary,
  trial: Vocabulary,
  said: [Text],
  context: Id,
  reading: Reading,
) {
  require is_trial(all, trial, said, context), is_reading(trial, reading)
  claim if reading.command == all.next_id {
    reading.pieces == said
  } else {
    is_reading(all, reading)
  }
}

spec fn as_example(id: Id, said: [Text], due: Hearing) -> Match {
  whole = Reading { command: id, form: said.map(word => Token.word(word)), pieces: said }
  Match { whole, parts: due.readings }
}

proof fn is_a_collision(
  all: Vocabulary,
  trial: Vocabulary,
  said: [Text],
  context: Id,
  due: Hearing,
) {
  require is_trial(all, trial, said, context), is_due(all, said, context, due)

  spec example = as_example(all.next_id, said, due)
  claim collides_with(trial, all.next_id, due.kind.clash_kind, example)
  claim every reading in due.readings { reading.command != all.next_id }
}

// It's the same hearing, or has another of that command's readings of the same words.
spec fn is_as_good(all: Vocabulary, shown: Hearing, hearing: Hearing) -> Bool {
  identical(shown, hearing)
    or (shown.kind == :one_command
      and hearing.kind == :one_command
      and shown.situation == hearing.situation
      and shown.readings[..] is [ours]
      and hearing.readings.first() is some(theirs)
      and ours.command == theirs.command
      and ours.words() == theirs.words()
      and is_reading(all, ours))
}

// One of these has its commands, and two do if its command can read its words in two ways.
spec fn is_shown_fully(all: Vocabulary, hearings: [Hearing], hearing: Hearing) -> Bool {
  (any shown in hearings { shown.kind == hearing.kind and stands_for(shown, hearing) })
    and if hearing.kind == :one_command and hearing.readings.first() is some(known) {
      shows_twice(hearings, known.command)
        or examples.has_one_reading_of(all, known.command, known.words())
    }
}

proof fn stays_shown(all: Vocabulary, was: [Hearing], now: [Hearing], hearing: Hearing) {
  require is_shown_fully(all, was, hearing), every one in was { now.has(one) }
  claim is_shown_fully(all, now, hearing)
}
