// Finds the clashes in a vocabulary.
import ./clash { Clash, Key, Kind, can_meet, collide, is_real }
import ./contexts { Id, everywhere }
import ./examples
import ./network { Network, Spelling, has_later_word, has_opening, is_spelled, says_what_it_knows }
import ./phrase
import ./readings { Reading, is_reading }
import ./search { Match, has_match, is_findable }
import ./sounds
import ./vocabulary { Command, Vocabulary, are_together }
import ./word_lists { Entry }

part proofs/clashes

// Clashes can grow with the cube of the commands, so no search goes on past this many.
pub const max_listed = 100_000

// Some of a vocabulary's commands, made ready to search by their words and by their sounds.
pub type Index { words: Frozen<Network>, sounds: Frozen<Network> }
  claim @words.spelling == :words and @sounds.spelling == :sounds

// It has this command, as the vocabulary now has it.
pub spec fn Index.knows(self, all: Vocabulary, id: Id) -> Bool {
  opaque

  @words.knows(all, id) and @sounds.knows(all, id)
}

pub spec fn Index.knows_all_but(self, all: Vocabulary, id: Id) -> Bool {
  every other: Id {
    if other != id and all.commands.has(other) { @knows(all, other) }
  }
}

// An index can be kept while only the command that it leaves out changes.
pub proof fn index_stays_fresh(index: Index, was: Vocabulary, now: Vocabulary, id: Id) {
  require identical(was.lists, now.lists)
  require every other: Id {
    other == id or identical(was.commands.get(other), now.commands.get(other))
  }

  claim if index.knows_all_but(was, id) { index.knows_all_but(now, id) }
}

fn Index.of(all: Vocabulary, commands: [Id]) -> Index {
  claim every id in commands { result.knows(all, id) }

  Index {
    words: Frozen.of(Network(all, commands, :words)),
    sounds: Frozen.of(Network(all, commands, :sounds)),
  }
}

pub fn Index.without(all: Vocabulary, id: Id) -> Index {
  claim result.knows_all_but(all, id)

  Index.of(all, all.commands.keys().filter(other => other != id))
}

// One of these clashes is between the example's commands.
pub spec fn reports(clashes: [Clash], kind: Kind, example: Match) -> Bool {
  any found in clashes { found.key().covers(kind, example.commands()) }
}

spec fn are_distinct(clashes: [Clash]) -> Bool {
  every later in 0..clashes.size {
    every earlier in 0..later { clashes[earlier].key() != clashes[later].key() }
  }
}

// Returns one clash for each set of commands that has any, with duplicates first and guesses last.
pub fn find(all: Vocabulary) -> List<Clash> {
  claim every found in result { is_real(all, found) }
  claim are_distinct(result) and result.size <= max_listed

  // No clash is missed.
  claim every kind: Kind {
    every example: Match {
      if collide(all, kind, example) { reports(result, kind, example) }
    }
  }

  index = Index.of(all, all.commands.keys())
  prove every id: Id {
    if all.commands.has(id) { index.knows(all, id) }
  }

  var proposed = Proposals {}
  proposed.search(all, :duplicate, index.words, [index.words])
  proposed.search_inside(all, all.commands.keys())
  prove every id: Id {
    if all.commands.has(id) { proposed.cover_inside(all, id) }
  }

  proposed.search(all, :chain, index.words, [index.words, index.words])
  proposed.search(all, :sound_alike, index.sounds, [index.sounds])
  prove every example: Match {
    if collide(all, :duplicate, example) { proposed.cover(:duplicate, example.commands()) }
  } by {
    duplicate_is_findable(all, example, index, index)
    prove proposed.cover_inside(all, example.whole.command)
    prove if example.parts[0].command == example.whole.command {
      examples.is_read_twice(all, example.whole.command, example)
    }
  }

  prove every example: Match {
    if collide(all, :chain, example) { proposed.cover(:chain, example.commands()) }
  } by {
    chain_is_findable(all, example, Places { whole: index, first: index, second: index })
  }

  prove every example: Match {
    if collide(all, :sound_alike, example) { proposed.cover(:sound_alike, example.commands()) }
  } by {
    guess_is_findable(all, example, index, index)
  }

  proposed.confirmed(all)
}

// Returns just the clashes that one command is in. `others` has all the rest, so it can be kept
// while many versions of that command are tried.
pub fn involving(all: Vocabulary, id: Id, others: Index) -> List<Clash> {
  claim every found in result { is_real(all, found) and found.involves(id) }
  claim result.size <= max_listed

  // None of that command's clashes is missed.
  claim if others.knows_all_but(all, id) {
    every kind: Kind {
      every example: Match {
        if collides_with(all, id, kind, example) { reports(result, kind, example) }
      }
    }
  }

  own = Index.of(all, [id])
  var proposed = Proposals {}
  proposed.search_pairs(all, id, :duplicate, own, others)
  proposed.search_chains(all, id, own, others)
  proposed.search_pairs(all, id, :sound_alike, own, others)

  // `own` is in every search, so this should drop nothing. It's what the first claim rests on.
  proposed.confirmed(all).filter(found => found.key().commands.has(id))
}

pub spec fn collides_with(all: Vocabulary, id: Id, kind: Kind, example: Match) -> Bool {
  collide(all, kind, example) and example.commands().has(id)
}

fn Proposals.search_pairs(
  edit self,
  all: Vocabulary,
  id: Id,
  kind: Kind,
  own: Index,
  others: Index,
) {
  require kind != :chain
  claim @keep(old self)
  claim if own.knows(all, id) and others.knows_all_but(all, id) { @cover_all(all, id, kind) }

  if kind.is_guess() {
    @search(all, kind, own.sounds, [others.sounds])
  } else {
    @search(all, kind, own.words, [others.words])
    @search_inside(all, [id])
  }

  prove every example: Match {
    if own.knows(all, id)
        and others.knows_all_but(all, id)
        and collides_with(all, id, kind, example) {
      @cover(kind, example.commands())
    }
  } by {
    turned = own_first(id, example)
    turning_changes_nothing(all, id, kind, example)
    duplicate_is_findable(all, turned, own, others)
    guess_is_findable(all, turned, own, others)
    prove if turned.parts[0].command == id {
      examples.is_read_twice(all, id, turned) and @cover_inside(all, id)
    }

    prove @cover(kind, turned.commands())
  }
}

// Looks for two readings within each of these commands.
fn Proposals.search_inside(edit self, all: Vocabulary, commands: [Id]) {
  claim @keep(old self)
  claim every id in commands { @cover_inside(all, id) }

  for id in commands {
    if examples.two_readings(all, id) is some(found) { @add(:duplicate, found) }
  }
}

fn Proposals.search_chains(edit self, all: Vocabulary, id: Id, own: Index, others: Index) {
  claim @keep(old self)
  claim if own.knows(all, id) and others.knows_all_but(all, id) { @cover_all(all, id, :chain) }

  places = chain_places(own, others)
  prove every example: Match {
    if own.knows(all, id)
        and others.knows_all_but(all, id)
        and collides_with(all, id, :chain, example) {
      place_of(id, example) < places.size and places[place_of(id, example)].know(all, example)
    }
  } by {
    second_begins_later(all, example, Places { whole: others, first: others, second: own })
  }

  for at, place in places {
    invariant every done in places[..at] {
      every example: Match {
        if done.know(all, example) { @cover(:chain, example.commands()) }
      }
    }

    @search(all, :chain, place.whole.words, [place.first.words, place.second.words])
    prove every example: Match {
      if place.know(all, example) { @cover(:chain, example.commands()) }
    } by {
      chain_is_findable(all, example, place)
    }
  }
}

// Where to look for each of a chain's three commands.
data Places { whole: Index, first: Index, second: Index }

// The ways for one command to be in a chain: as the whole, the first part or the second.
fn chain_places(own: Index, others: Index) -> List<Places> {
  var places: List<Places> = [
    Places { whole: own, first: own, second: own },
    Places { whole: own, first: own, second: others },
    Places { whole: own, first: others, second: own },
    Places { whole: own, first: others, second: others },
    Places { whole: others, first: own, second: own },
    Places { whole: others, first: own, second: others },
  ]

  // This search is by far the slowest, and can usually be ruled out at a glance.
  if others.words.has_later(own.words.openings()) {
    places.push(Places { whole: others, first: others, second: own })
  }

  places
}

// An example of each clash that the searches have come upon.
type Proposals { examples: Map<Key, Match> = Map() }
  claim every key, example in @examples {
    key == clash.key_of(key.kind, example.whole, example.parts)
  }

// Duplicates have to be searched for first, as there's nothing to guess about them.
fn Proposals.search(
  edit self,
  all: Vocabulary,
  kind: Kind,
  whole: Frozen<Network>,
  rivals: [Frozen<Network>],
) {
  require rivals.size == if kind == :chain { 2 } else { 1 }
  claim @keep(old self)
  claim every wanted: Match {
    if is_findable(whole, rivals, kind.is_guess(), wanted)
        and are_together(all, wanted.commands()) {
      @cover(kind, wanted.commands())
    }
  }

  matches = search.matches(all, whole, rivals, may_slip: kind.is_guess())
  for at, found in matches {
    invariant @keep(old self)
    invariant every done in matches[..at] {
      if done.parts.size == rivals.size { @cover(kind, done.commands()) }
    }

    @add(kind, found)
  }
}

// The first example of each clash is kept, since the search finds short ones first, unless a later
// one needs no slip.
fn Proposals.add(edit self, kind: Kind, found: Match) {
  claim @keep(old self)
  claim if found.parts.size == if kind == :chain { 2 } else { 1 } { @cover(kind, found.commands()) }

  example = found.older_first()
  key = clash.key_of(kind, example.whole, example.parts)
  if kind.is_guess() and @examples.has(Key { ..key, kind: :duplicate }) { return }
  if @examples.get(key) is some(known) and (known.slip is none or example.slip is not none) {
    return
  }

  @examples[key] = example
}

fn Proposals.confirmed(self, all: Vocabulary) -> List<Clash> {
  claim every found in result { is_real(all, found) }
  claim are_distinct(result)
  claim every kind: Kind {
    every example: Match {
      if @cover(kind, example.commands()) and can_meet(all, example.commands()) {
        reports(result, kind, example)
      }
    }
  }

  var clashes = List<Clash>()
  keys = @examples.keys().sorted_by(key => (Int(key.kind), copy key.commands))
  for at, key in keys {
    invariant every found in clashes { is_real(all, found) and keys[..at].has(found.key()) }
    invariant are_distinct(clashes)
    invariant every done in keys[..at] {
      if can_meet(all, done.commands) {
        any found in clashes { found.key() == done }
      }
    }

    prove not keys[..at].has(key)
    if clash.confirm(all, key.kind, @examples[key]) is some(found) { clashes.push(found) }
  }

  clashes
}

// Guesses which entries of one list could be taken for each other. No two commands are involved,
// so it makes each entry a command, in a vocabulary of their own.
pub fn confusable_entries(entries: [Entry]) -> List<(Text, Text)> {
  var all = Vocabulary()
  for entry in entries {
    said = phrase.parse(entry.spoken) catch _ { continue }  // It's too long to be misheard.
    all.commands[all.commands.size] = Command { phrase: said, action: "", context: everywhere }
  }

  find(all).filter(it => it.kind.is_guess()).map(it => (it.whole.said(), it.parts[0].said()))
}
