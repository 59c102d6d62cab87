// Finds the clashes in a vocabulary.
import ./clash { Clash, Key, Kind, can_meet, collide, is_real }
import ./contexts { Id, everywhere }
import ./examples
import ./limit { TooMany, max_listed }
import ./network { Network, Spelling, has_later_word, has_opening, is_spelled, says_what_it_knows }
import ./phrase { Form, Token }
import ./proposals { Proposals, are_distinct, are_more_than, reports }
import ./readings { Reading, is_reading }
import ./search { is_findable }
import ./sounds
import ./vocabulary { Command, Vocabulary, are_together }
import ./walks { Match }
import ./word_lists { Entry }

part proofs/clashes

// Some of a vocabulary's commands, made ready to search by their words and by their sounds.
pub type Index { words: Frozen<Network>, sounds: Frozen<Network> }
  claim @words.spelling == :words and @sounds.spelling == :sounds

// It has this command, as the vocabulary now has it.
pub spec fn Index.knows(self, all: Vocabulary, id: Id) -> Bool {
  opaque

  @words.knows(all, id) and @sounds.knows(all, id)
}

pub spec fn Index.knows_all(self, all: Vocabulary) -> Bool {
  every id: Id {
    if all.commands.has(id) { @knows(all, id) }
  }
}

pub spec fn Index.knows_all_but(self, all: Vocabulary, id: Id) -> Bool {
  every other: Id {
    if other != id and all.commands.has(other) { @knows(all, other) }
  }
}

// An index can be kept while only the command that it leaves out changes.
pub proof fn index_stays_fresh(index: Index, was: Vocabulary, now: Vocabulary, id: Id) {
  require identical(was.lists, now.lists)
  require every other: Id {
    other == id or identical(was.commands.get(other), now.commands.get(other))
  }

  claim if index.knows_all_but(was, id) { index.knows_all_but(now, id) }
}

fn Index.of(all: Vocabulary, commands: [Id]) -> Index {
  claim every id in commands { result.knows(all, id) }

  Index {
    words: Frozen.of(Network(all, commands, :words)),
    sounds: Frozen.of(Network(all, commands, :sounds)),
  }
}

pub fn Index.of_all(all: Vocabulary) -> Index {
  claim result.knows_all(all)

  Index.of(all, all.commands.keys())
}

pub fn Index.without(all: Vocabulary, id: Id) -> Index {
  claim result.knows_all_but(all, id)

  Index.of(all, all.commands.keys().filter(other => other != id))
}

// Returns one clash for each set of commands that has any, with duplicates first and guesses last.
pub fn find(all: Vocabulary, limit: Size = max_listed) -> List<Clash> fails TooMany {
  claim if succeeds {
    every found in result { is_real(all, found) }
  }

  claim if succeeds { are_distinct(result) and result.size <= limit }

  // No clash is missed.
  claim if succeeds {
    every kind: Kind {
      every example: Match {
        if collide(all, kind, example) { reports(result, kind, example) }
      }
    }
  }

  // It only gives up if there really are too many.
  claim if fails {
    any clashes: List<Clash> { are_more_than(all, limit, clashes) }
  }

  index = Index.of_all(all)
  var proposed = Proposals.up_to(limit)
  search.propose(all, :duplicate, index.words, [index.words], edit proposed)
  search_inside(edit proposed, all, all.commands.keys())
  proof has_every_duplicate(all, index, proposed)
  search.propose(all, :chain, index.words, [index.words, index.words], edit proposed)
  search.propose(all, :sound_alike, index.sounds, [index.sounds], edit proposed)
  prove every example: Match {
    if collide(all, :chain, example) { proposed.has_or_is_full(:chain, example.commands()) }
  } by {
    chain_is_findable(all, example, ChainIndexes { whole: index, first: index, second: index })
  }

  prove every example: Match {
    if collide(all, :sound_alike, example) {
      proposed.has_or_is_full(:sound_alike, example.commands())
    }
  } by {
    guess_is_findable(all, example, index, index)
  }

  proposed.confirmed(all)
}

// Returns just the clashes that one command is in. `others` has all the rest, so it can be kept
// while many versions of that command are tried.
pub fn involving(all: Vocabulary, id: Id, others: Index, limit: Size = max_listed) -> List<Clash>
    fails TooMany {
  claim if succeeds {
    every found in result { is_real(all, found) and found.involves(id) }
  }

  claim if succeeds { are_distinct(result) and result.size <= limit }
  claim if succeeds and others.knows_all_but(all, id) { has_all_of(all, id, result) }
  claim if fails {
    any clashes: List<Clash> {
      are_more_than(all, limit, clashes) and every found in clashes { found.involves(id) }
    }
  }

  var proposed = Proposals.up_to(limit)
  search_involving(edit proposed, all, id, others)
  proposed.confirmed(all)
}

// None of that command's clashes is missed.
spec fn has_all_of(all: Vocabulary, id: Id, clashes: [Clash]) -> Bool {
  every kind: Kind {
    every example: Match {
      if collides_with(all, id, kind, example) { reports(clashes, kind, example) }
    }
  }
}

// Returns one of a command's clashes, of the worst kind that it has, and looks no further.
pub fn worst_involving(all: Vocabulary, id: Id, others: Index) -> Clash? {
  claim if result is some(found) { is_real(all, found) and found.involves(id) }
  claim if result is none and others.knows_all_but(all, id) { is_clear(all, id) }

  var proposed = Proposals.first_only()
  search_involving(edit proposed, all, id, others)
  proposed.first(all)
}

pub spec fn is_clear(all: Vocabulary, id: Id) -> Bool {
  opaque

  every kind: Kind {
    every example: Match { not collides_with(all, id, kind, example) }
  }
}

// The worst kinds are searched for first.
fn search_involving(edit proposed: Proposals, all: Vocabulary, id: Id, others: Index) {
  claim proposed.keep(old proposed) and proposed.all_involve(id)
  claim if others.knows_all_but(all, id) {
    every kind: Kind { has_all_or_is_full(proposed, all, id, kind) }
  }

  own = Index.of(all, [id])
  search_pairs(edit proposed, all, id, :duplicate, own, others)
  search_chains(edit proposed, all, id, own, others)
  search_pairs(edit proposed, all, id, :sound_alike, own, others)
  if not proposed.all_involve(id) { panic("`own` is in every search") }
}

pub spec fn collides_with(all: Vocabulary, id: Id, kind: Kind, example: Match) -> Bool {
  collide(all, kind, example) and example.commands().has(id)
}

fn search_pairs(
  edit proposed: Proposals,
  all: Vocabulary,
  id: Id,
  kind: Kind,
  own: Index,
  others: Index,
) {
  require kind != :chain
  claim proposed.keep(old proposed)
  claim if own.knows(all, id) and others.knows_all_but(all, id) {
    has_all_or_is_full(proposed, all, id, kind)
  }

  if kind.is_guess() {
    search.propose(all, kind, own.sounds, [others.sounds], edit proposed)
  } else {
    search.propose(all, kind, own.words, [others.words], edit proposed)
    search_inside(edit proposed, all, [id])
  }

  prove every example: Match {
    if own.knows(all, id)
        and others.knows_all_but(all, id)
        and collides_with(all, id, kind, example) {
      proposed.has_or_is_full(kind, example.commands())
    }
  } by {
    turned = own_first(id, example)
    turning_changes_nothing(all, id, kind, example)
    duplicate_is_findable(all, turned, own, others)
    guess_is_findable(all, turned, own, others)
    prove if turned.parts[0].command == id {
      examples.is_read_twice(all, id, turned) and has_inside_or_is_full(proposed, all, id)
    }

    prove proposed.has_or_is_full(kind, turned.commands())
  }
}

// Looks for two readings within each of these commands.
fn search_inside(edit proposed: Proposals, all: Vocabulary, commands: [Id]) {
  claim proposed.keep(old proposed)
  claim every id in commands { has_inside_or_is_full(proposed, all, id) }

  for id in commands {
    if proposed.is_full() { return }
    if examples.two_readings(all, id) is some(found) { proposed.add(:duplicate, found) }
  }
}

fn search_chains(edit proposed: Proposals, all: Vocabulary, id: Id, own: Index, others: Index) {
  claim proposed.keep(old proposed)
  claim if own.knows(all, id) and others.knows_all_but(all, id) {
    has_all_or_is_full(proposed, all, id, :chain)
  }

  searches = chain_searches(own, others, all.commands[id].phrase.forms)
  prove every example: Match {
    if own.knows(all, id)
        and others.knows_all_but(all, id)
        and collides_with(all, id, :chain, example) {
      search_for(id, example) < searches.size
        and searches[search_for(id, example)].know(all, example)
    }
  } by {
    second_begins_later(all, example, ChainIndexes { whole: others, first: others, second: own })
    second_is_said_later(all, example, ChainIndexes { whole: others, first: others, second: own })
  }

  for at, indexes in searches {
    invariant every done in searches[..at] {
      every example: Match {
        if done.know(all, example) { proposed.has_or_is_full(:chain, example.commands()) }
      }
    }

    search.propose(
      all,
      :chain,
      indexes.whole.words,
      [indexes.first.words, indexes.second.words],
      edit proposed,
    )
    prove every example: Match {
      if indexes.know(all, example) { proposed.has_or_is_full(:chain, example.commands()) }
    } by {
      chain_is_findable(all, example, indexes)
    }
  }
}

// Where to look for each of a chain's three commands.
data ChainIndexes { whole: Index, first: Index, second: Index }

// The ways for one command to be in a chain: as the whole, the first part or the second.
fn chain_searches(own: Index, others: Index, forms: [Form]) -> List<ChainIndexes> {
  var searches: List<ChainIndexes> = [
    ChainIndexes { whole: own, first: own, second: own },
    ChainIndexes { whole: own, first: own, second: others },
    ChainIndexes { whole: own, first: others, second: own },
    ChainIndexes { whole: own, first: others, second: others },
    ChainIndexes { whole: others, first: own, second: own },
    ChainIndexes { whole: others, first: own, second: others },
  ]

  // This search is by far the slowest, and can usually be ruled out at a glance.
  if others.words.has_later(own.words.openings()) and forms.any(it => may_end(others.words, it)) {
    searches.push(ChainIndexes { whole: others, first: others, second: own })
  }

  searches
}

// A command can only end in this form if it has each of the form's words after its beginning.
fn may_end(commands: Network, form: [Token]) -> Bool {
  claim result == is_said_later(commands, form)

  form.all(token => match token {
    :word(word) => commands.has_later(Spelling.words.symbols(word))
    :slot(_) => true
  })
}

// Guesses which entries of one list could be taken for each other. No two commands are involved,
// so it makes each entry a command, in a vocabulary of their own.
pub fn confusable_entries(entries: [Entry]) -> List<(Text, Text)> fails TooMany {
  var all = Vocabulary()
  for entry in entries {
    said = phrase.parse(entry.spoken) catch _ { continue }  // It's too long to be misheard.
    all.commands[all.commands.size] = Command { phrase: said, action: "", context: everywhere }
  }

  // Entries that read as two others are no fault of a list, and mustn't count toward the limit.
  heard = Frozen.of(Network(all, all.commands.keys(), :sounds))
  var proposed = Proposals.up_to(max_listed)
  search.propose(all, :sound_alike, heard, [heard], edit proposed)
  if proposed.is_full() { fail TooMany {} }  // This saves confirming them all first.
  proposed.confirmed(all).map(it => (it.whole.said(), it.parts[0].said()))
}
