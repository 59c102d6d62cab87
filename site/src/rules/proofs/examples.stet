// Why each example that matters is one that a query wants, or is ruled out at a glance.
part of examples

proof fn has_words(own: Network, all: Vocabulary, reading: Reading) {
  require own.knows(all, reading.command), is_reading(all, reading)

  spec symbols = own.spelling.of(reading.pieces)
  claim own.can_say(reading)
  claim if own.spelling == :words { symbols == reading.words().parts(' ') }
  claim if own.spelling == :sounds_and_words {
    sounds.audible(symbols) == Spelling.sounds.of(reading.pieces)
      and sounds.written(symbols) == reading.words().parts(' ')
  }

  says_what_it_knows(own, all, reading)
  if own.spelling == :words { has_the_same_words(reading.pieces) }
  if own.spelling == :sounds_and_words { has_its_sounds_and_words(reading.pieces) }
}

// It has a network for each of the clash's commands, and wants any wording that isn't listed.
spec fn is_about(all: Vocabulary, wanted: ExampleQuery, known: Clash) -> Bool {
  spelling: Spelling = if known.kind.is_guess() { :sounds_and_words } else { :words }
  wanted.commands == known.example().commands()
    and wanted.whole.spelling == spelling
    and wanted.whole.knows(all, wanted.commands[0])
    and (every at, rival in wanted.rivals {
      rival.spelling == spelling and rival.knows(all, wanted.commands[at + 1])
    })
    and wanted.wants_different == known.is_internal()
    and not wanted.wants_listed
}

spec fn lists(wanted: ExampleQuery, shown: [Clash], kind: Kind) -> Bool {
  wanted.listed.size == shown.size and every at, one in shown {
    wanted.listed[at].whole == one.whole.words().parts(' ')
      and (not kind.is_guess() or wanted.listed[at].rival == one.parts[0].words().parts(' '))
  }
}

proof fn shows_all(all: Vocabulary, wanted: ExampleQuery, shown: [Clash], known: Clash) {
  require is_about(all, wanted, known), lists(wanted, shown, known.kind)
  require every example: Match { not wanted.wants(example) }
  claim show_all(all, shown, known)

  prove every example: Match {
    if is_example_of(all, known, example) { is_among(known.kind, shown, example) }
  } by {
    is_wanted_or_listed(all, wanted, known, example)
    is_shown_if_listed(wanted, shown, known.kind, example)
  }
}

proof fn is_shown_if_listed(wanted: ExampleQuery, shown: [Clash], kind: Kind, example: Match) {
  require lists(wanted, shown, kind), example.parts.size == 1 or kind == :chain
  require any wording in wanted.listed { has_wording(kind, wording, example) }
  claim is_among(kind, shown, example)

  prove every at, one in shown {
    if has_wording(kind, wanted.listed[at], example) { are_worded_alike(kind, one, example) }
  } by {
    // The same list of words makes the same text.
    are_told_by_words(one.whole.words(), example.whole.words())

    // A guess has words of its own on the other side too.
    are_told_by_words(one.parts[0].words(), example.parts[0].words())
  }
}

spec fn has_wording(kind: Kind, wording: Wording, example: Match) -> Bool {
  wording.whole == example.whole.words().parts(' ')
    and (not kind.is_guess()
      or (example.parts.first() is some(other) and wording.rival == other.words().parts(' ')))
}

proof fn is_wanted_or_listed(all: Vocabulary, wanted: ExampleQuery, known: Clash, example: Match) {
  require is_about(all, wanted, known), is_example_of(all, known, example)
  claim wanted.wants(example)
    or any wording in wanted.listed { has_wording(known.kind, wording, example) }

  (first, last) = (example.parts[0], example.parts[example.parts.size - 1])
  prove first.command == wanted.commands[1] and last.command == wanted.commands[wanted.rivals.size]
  has_words(wanted.whole, all, example.whole)
  has_words(wanted.rivals[0], all, first)
  has_words(wanted.rivals[wanted.rivals.size - 1], all, last)
}

proof fn are_told_by_words(a: [u8], b: [u8]) {
  claim if a.parts(' ') == b.parts(' ') { a == b }

  parts_rejoin(a, a.parts(' '), " ")
  parts_rejoin(b, b.parts(' '), " ")
}

proof fn misses_no_reading(all: Vocabulary, wanted: ExampleQuery, id: Id, said: Str) {
  require wanted.commands == [id, id], wanted.wants_different
  require wanted.whole.spelling == :words, wanted.whole.knows(all, id)
  require identical(wanted.rivals[0], wanted.whole)
  require every example: Match { not wanted.wants(example) }

  spec words = said.bytes.parts(' ')
  claim if not wanted.wants_listed and wanted.listed.is_empty() { has_one_reading(all, id) }
  claim if wanted.wants_listed
      and wanted.listed[..] is [only]
      and only.whole == words
      and only.rival == words {
    has_one_reading_of(all, id, said.bytes)
  }

  prove every example: Match {
    if is_read_twice(all, id, example) {
      own = example.whole.words().parts(' ')
      (any wording in wanted.listed { wording.whole == own and wording.rival == own })
        != wanted.wants_listed
    }
  } by {
    has_words(wanted.whole, all, example.whole)
    has_words(wanted.whole, all, example.parts[0])
  }

  // So an example in the words that were said would have had the listed wording.
  prove every example: Match {
    if example.whole.words() == said.bytes { example.whole.words().parts(' ') == words }
  }
}

proof fn needs_no_walk(all: Vocabulary, id: Id, said: Str) {
  require all.commands.has(id), is_read_one_way(all, all.commands[id].phrase.forms)
  claim has_one_reading(all, id) and has_one_reading_of(all, id, said.bytes)

  prove every example: Match { not is_read_twice(all, id, example) } by {
    if is_read_twice(all, id, example) { reads_one_way(all, example.whole, example.parts[0]) }
  }
}

proof fn reads_one_way(all: Vocabulary, a: Reading, b: Reading) {
  require is_reading(all, a), is_reading(all, b), a.command == b.command, a.words() == b.words()
  require is_read_one_way(all, all.commands[a.command].phrase.forms)
  claim a.form == b.form and a.pieces == b.pieces

  stay_together(all, a, b, 0)
}

proof fn stay_together(all: Vocabulary, a: Reading, b: Reading, at: Size) {
  decreases a.form.size - at
  require is_reading(all, a),
    is_reading(all, b),
    has_clear_edges(all, a.form),
    has_clear_edges(all, b.form)
  require not part_at_a_slot(a.form, b.form)
  require at < a.form.size, at < b.form.size, a.form[..at] == b.form[..at]
  require a.pieces[at..].join(" ") == b.pieces[at..].join(" ")
  claim a.form == b.form and a.pieces[at..] == b.pieces[at..]

  joins_from_the_front(a.pieces[at..])
  joins_from_the_front(b.pieces[at..])
  is_no_shorter(all, a, b, at)
  is_no_shorter(all, b, a, at)
  if at + 1 < a.form.size and at + 1 < b.form.size { stay_together(all, a, b, at + 1) }
}

// If one entry were the start of the other, the longer would run into what follows the shorter.
proof fn is_no_shorter(all: Vocabulary, a: Reading, b: Reading, at: Size) {
  require is_reading(all, a), is_reading(all, b), has_clear_edges(all, a.form)
  require at < a.form.size, at < b.form.size
  require a.pieces[at..].join(" ") == b.pieces[at..].join(" ")
  claim if a.form[at] == b.form[at] { a.pieces[at].size >= b.pieces[at].size }

  joins_from_the_front(a.pieces[at..])
  joins_from_the_front(b.pieces[at..])
  (ours, theirs) = (a.pieces[at].bytes, b.pieces[at].bytes)
  if a.form[at] == b.form[at] and ours.size < theirs.size {
    prove at + 1 < a.form.size and theirs[ours.size] == ' '
    joins_from_the_front(a.pieces[at + 1..])
    next: [u8] = if a.form[at + 1] is :word(word) { word.bytes } else { [] }
    runs_into(a.pieces[at..], ours.size, next, theirs)
  }
}

proof fn runs_into(pieces: [Text], end: Int, word: [u8], longer: [u8]) {
  spec said = pieces.join(" ")

  require 0 <= end < longer.size, said[end..].starts_with(" " + word), not word.has(' ')
  require said == longer or said.starts_with(longer + " ")

  claim longer.contains(" " + word)

  prove longer[end..end + word.size + 1] == " " + word
}

proof fn joins_from_the_front(pieces: [Text]) {
  require pieces.size > 0
  claim pieces.join(" ")
    == if pieces.size == 1 {
      pieces[0].bytes
    } else {
      pieces[0].bytes + " " + pieces[1..].join(" ")
    }
}
