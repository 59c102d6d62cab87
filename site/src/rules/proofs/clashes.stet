// Why the search can find any readings that collide, given networks that know their commands.
part of clashes

spec fn has_all_or_is_full(proposed: Proposals, all: Vocabulary, id: Id, kind: Kind) -> Bool {
  every example: Match {
    if collides_with(all, id, kind, example) { proposed.has_or_is_full(kind, example.commands()) }
  }
}

spec fn has_inside_or_is_full(proposed: Proposals, all: Vocabulary, id: Id) -> Bool {
  proposed.has_or_is_full(:duplicate, [id, id]) or examples.has_one_reading(all, id)
}

proof fn duplicate_is_findable(all: Vocabulary, example: Match, whole: Index, rival: Index) {
  claim if collide(all, :duplicate, example)
      and example.whole.command != example.parts[0].command
      and whole.knows(all, example.whole.command)
      and rival.knows(all, example.parts[0].command) {
    is_findable(whole.words, [rival.words], false, example)
  } by {
    has_route(whole, all, example.whole)
    has_route(rival, all, example.parts[0])
  }
}

// Two commands are found by the walk, and one that has two readings by the search inside it.
proof fn has_every_duplicate(all: Vocabulary, index: Index, proposed: Proposals) {
  require index.knows_all(all)
  require every id, _ in all.commands { has_inside_or_is_full(proposed, all, id) }
  require every wanted: Match {
    if is_findable(index.words, [index.words], false, wanted) and can_meet(all, wanted.commands()) {
      proposed.has_or_is_full(:duplicate, wanted.commands())
    }
  }

  claim every example: Match {
    if collide(all, :duplicate, example) { proposed.has_or_is_full(:duplicate, example.commands()) }
  } by {
    duplicate_is_findable(all, example, index, index)
    prove has_inside_or_is_full(proposed, all, example.whole.command)
    prove if example.parts[0].command == example.whole.command {
      examples.is_read_twice(all, example.whole.command, example)
    }
  }
}

spec fn ChainIndexes.know(self, all: Vocabulary, example: Match) -> Bool {
  collide(all, :chain, example)
    and @whole.knows(all, example.whole.command)
    and @first.knows(all, example.parts[0].command)
    and @second.knows(all, example.parts[1].command)
}

proof fn chain_is_findable(all: Vocabulary, example: Match, indexes: ChainIndexes) {
  claim if indexes.know(all, example) {
    is_findable(indexes.whole.words, [indexes.first.words, indexes.second.words], false, example)
  } by {
    has_route(indexes.whole, all, example.whole)
    has_route(indexes.first, all, example.parts[0])
    has_route(indexes.second, all, example.parts[1])

    // The whole's words are the first part's, and then the second's.
    parts_join(example.parts[0].words(), ' ', example.parts[1].words())
  }
}

proof fn guess_is_findable(all: Vocabulary, example: Match, whole: Index, rival: Index) {
  claim if collide(all, :sound_alike, example)
      and whole.knows(all, example.whole.command)
      and rival.knows(all, example.parts[0].command) {
    is_findable(whole.sounds, [rival.sounds], true, example)
  } by {
    says_what_it_knows(whole.sounds, all, example.whole)
    says_what_it_knows(rival.sounds, all, example.parts[0])
  }
}

proof fn has_route(index: Index, all: Vocabulary, reading: Reading) {
  require index.knows(all, reading.command), is_reading(all, reading)
  claim index.words.can_say(reading) and reading.pieces.size > 0
  claim every piece in reading.pieces { is_spelled(:words, piece) }
  claim Spelling.words.of(reading.pieces) == reading.words().parts(' ')

  says_what_it_knows(index.words, all, reading)
  network.has_the_same_words(reading.pieces)
}

// `involving` only searches for a pair with its own command as the whole.
spec fn own_first(id: Id, example: Match) -> Match {
  if example.whole.command == id or example.parts.size != 1 { return example }
  Match { whole: example.parts[0], parts: [example.whole] }
}

proof fn turning_changes_nothing(all: Vocabulary, id: Id, kind: Kind, example: Match) {
  require kind != :chain, collides_with(all, id, kind, example)

  spec turned = own_first(id, example)
  claim collide(all, kind, turned) and turned.whole.command == id
  claim every key: Key {
    key.covers(kind, turned.commands()) == key.covers(kind, example.commands())
  }

  if kind == :sound_alike {
    sounds.likeness_is_mutual(
      Spelling.sounds.of(example.whole.pieces),
      Spelling.sounds.of(example.parts[0].pieces),
    )
  }
}

// Which of `chain_searches` has this example.
spec fn search_for(id: Id, example: Match) -> Size {
  [first, second] = example.parts[..] else return 0
  (early, late) = (Int(first.command != id), Int(second.command != id))
  if example.whole.command == id { 2 * early + late } else { 4 + 2 * early + late }
}

// The second part's first word is one that the whole command has after its beginning.
proof fn second_begins_later(all: Vocabulary, example: Match, indexes: ChainIndexes) {
  claim if indexes.know(all, example) {
    any word: Text {
      indexes.second.words.can_open_with(word) and indexes.whole.words.says_later(word)
    }
  } by {
    chain_is_findable(all, example, indexes)
    has_route(indexes.first, all, example.parts[0])
    has_route(indexes.second, all, example.parts[1])
    has_opening(indexes.second.words, example.parts[1])
    has_later_word(
      indexes.whole.words,
      example.whole,
      Spelling.words.of(example.parts[0].pieces).size,
    )
  }
}

spec fn is_said_later(commands: Network, form: [Token]) -> Bool {
  every token in form {
    if token is :word(word) {
      any symbol in Spelling.words.symbols(word) { commands.says_later(symbol) }
    }
  }
}

// The whole command has each of the second part's plain words after its beginning too.
proof fn second_is_said_later(all: Vocabulary, example: Match, indexes: ChainIndexes) {
  claim if indexes.know(all, example) {
    is_said_later(indexes.whole.words, example.parts[1].form)
  } by {
    chain_is_findable(all, example, indexes)
    has_route(indexes.whole, all, example.whole)
    has_route(indexes.second, all, example.parts[1])
    lead = Spelling.words.of(example.parts[0].pieces).size
    prove every at, symbol in Spelling.words.of(example.parts[1].pieces) {
      indexes.whole.words.says_later(symbol)
    } by {
      has_later_word(indexes.whole.words, example.whole, lead + at)
    }

    second = example.parts[1]
    prove every at, token in second.form {
      if token is :word(word) {
        any symbol in Spelling.words.symbols(word) { indexes.whole.words.says_later(symbol) }
      }
    } by {
      symbols = Spelling.words.symbols(second.pieces[at])
      prove Spelling.words.of(second.pieces).has(symbols[0])
    }
  }
}
