// Finds the clashes in a vocabulary.
import ./clash { Clash, Key, Kind, is_real }
import ./contexts { Id, everywhere }
import ./network { Network }
import ./phrase
import ./search { Match }
import ./vocabulary { Command, Vocabulary }
import ./word_lists { Entry }

// Some of a vocabulary's commands, made ready to search by their words and by their sounds.
pub type Index { words: Frozen<Network>, sounds: Frozen<Network> }

fn Index.of(all: Vocabulary, commands: [Id]) -> Index {
  Index {
    words: Frozen.of(Network(all, commands, :words)),
    sounds: Frozen.of(Network(all, commands, :sounds)),
  }
}

pub fn Index.without(all: Vocabulary, id: Id) -> Index {
  Index.of(all, all.commands.keys().filter(other => other != id))
}

// Returns one clash for each set of commands that has any, with duplicates first and guesses last.
pub fn find(all: Vocabulary) -> List<Clash> {
  claim every found in result { is_real(all, found) }

  index = Index.of(all, all.commands.keys())
  var proposed = Map<Key, Match>()
  propose(edit proposed, :duplicate, search.matches(all, index.words, [index.words]))
  propose(edit proposed, :chain, search.matches(all, index.words, [index.words, index.words]))
  propose(
    edit proposed,
    :sound_alike,
    search.matches(all, index.sounds, [index.sounds], may_slip: true),
  )
  confirmed(all, proposed)
}

// Returns just the clashes that one command is in. `others` has all the rest, so it can be kept
// while many versions of that command are tried.
pub fn involving(all: Vocabulary, id: Id, others: Index) -> List<Clash> {
  claim every found in result { is_real(all, found) }

  own = Index.of(all, [id])
  var proposed = Map<Key, Match>()
  propose(edit proposed, :duplicate, search.matches(all, own.words, [others.words]))

  for places in chain_places(own.words, others.words) {
    propose(edit proposed, :chain, search.matches(all, places[0], places[1..]))
  }

  propose(
    edit proposed,
    :sound_alike,
    search.matches(all, own.sounds, [others.sounds], may_slip: true),
  )
  confirmed(all, proposed)
}

// The ways for one command to be in a chain: as the whole, the first part or the second.
fn chain_places(own: Frozen<Network>, others: Frozen<Network>) -> List<List<Frozen<Network>>> {
  var places: List<List<Frozen<Network>>> = [
    [own, own, own], [own, own, others], [own, others, own], [own, others, others],
    [others, own, own], [others, own, others],
  ]

  // This search is by far the slowest, and can usually be ruled out at a glance.
  if others.has_later(own.openings()) { places.push([others, others, own]) }
  places
}

// The first example of each clash is kept, since the search finds short ones first, unless a later
// one needs no slip. Duplicates have to be proposed first, as there's nothing to guess about them.
fn propose(edit proposed: Map<Key, Match>, kind: Kind, take matches: List<Match>) {
  for found in take matches {
    key = clash.key_of(kind, found.whole, found.parts)
    if kind.is_guess() and proposed.has(Key { ..key, kind: :duplicate }) { continue }
    if proposed.get(key) is some(known) and (known.slip is none or found.slip is not none) {
      continue
    }

    proposed[key] = found.older_first()
  }
}

fn confirmed(all: Vocabulary, proposed: Map<Key, Match>) -> List<Clash> {
  claim every found in result { is_real(all, found) }

  var clashes = List<Clash>()
  for key in proposed.keys().sorted_by(key => (Int(key.kind), copy key.commands)) {
    if clash.confirm(all, key.kind, proposed[key]) is some(found) { clashes.push(found) }
  }

  clashes
}

// Guesses which entries of one list could be taken for each other. No two commands are involved,
// so it makes each entry a command, in a vocabulary of their own.
pub fn confusable_entries(entries: [Entry]) -> List<(Text, Text)> {
  var all = Vocabulary()
  for entry in entries {
    said = phrase.parse(entry.spoken) catch _ { continue }  // It's too long to be misheard.
    all.commands[all.commands.size] = Command { phrase: said, action: "", context: everywhere }
  }

  find(all).filter(it => it.kind.is_guess()).map(it => (it.whole.said(), it.parts[0].said()))
}
