// Why the search can find any readings that collide, given networks that know their commands.
part of clashes

spec fn Proposals.cover(self, kind: Kind, commands: [Id]) -> Bool {
  any key, _ in @examples { key.covers(kind, commands) }
}

proof fn duplicate_is_findable(all: Vocabulary, example: Match, whole: Index, rival: Index) {
  claim if collide(all, :duplicate, example)
      and whole.knows(all, example.whole.command)
      and rival.knows(all, example.parts[0].command) {
    is_findable(whole.words, [rival.words], false, example)
  } by {
    has_route(whole.words, all, example.whole)
    has_route(rival.words, all, example.parts[0])
  }
}

proof fn chain_is_findable(
  all: Vocabulary,
  example: Match,
  whole: Index,
  first: Index,
  second: Index,
) {
  claim if collide(all, :chain, example)
      and whole.knows(all, example.whole.command)
      and first.knows(all, example.parts[0].command)
      and second.knows(all, example.parts[1].command) {
    is_findable(whole.words, [first.words, second.words], false, example)
  } by {
    has_route(whole.words, all, example.whole)
    has_route(first.words, all, example.parts[0])
    has_route(second.words, all, example.parts[1])
    parts_join(example.parts[0].words(), ' ', example.parts[1].words())
  }
}

proof fn guess_is_findable(all: Vocabulary, example: Match, whole: Index, rival: Index) {
  claim if collide(all, :sound_alike, example)
      and whole.knows(all, example.whole.command)
      and rival.knows(all, example.parts[0].command) {
    is_findable(whole.sounds, [rival.sounds], true, example)
  } by {
    says_what_it_knows(whole.sounds, all, example.whole)
    says_what_it_knows(rival.sounds, all, example.parts[0])
  }
}

proof fn has_route(network: Network, all: Vocabulary, reading: Reading) {
  require network.spelling == :words, network.knows(all, reading.command), is_reading(all, reading)
  claim network.can_say(reading) and reading.pieces.size > 0
  claim every piece in reading.pieces { is_spelled(:words, piece) }
  claim Spelling.words.of(reading.pieces) == reading.words().parts(' ')

  says_what_it_knows(network, all, reading)
  has_the_same_words(reading.pieces)
}

// It makes no difference where the edges between the pieces fall.
proof fn has_the_same_words(pieces: [Text]) {
  decreases pieces.size
  require pieces.size > 0, every piece in pieces { is_spelled(:words, piece) }
  claim Spelling.words.of(pieces) == pieces.join(" ").parts(' ')

  last = pieces.size - 1
  prove Spelling.words.symbols(pieces[last]) == pieces[last].bytes.parts(' ')
  if last > 0 {
    has_the_same_words(pieces[..last])
    parts_join(pieces[..last].join(" "), ' ', pieces[last])
  }
}
