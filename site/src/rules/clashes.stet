// Finds the clashes in a vocabulary.
import ./clash { Clash, Key, Kind, is_real }
import ./contexts { Id }
import ./network { Network }
import ./search { Match }
import ./sounds
import ./vocabulary { Vocabulary }

// Returns one clash for each set of commands that has any, with duplicates first and guesses last.
pub fn find(all: Vocabulary) -> List<Clash> {
  claim every found in result { is_real(all, found) }

  words = by_words(all, all.commands.keys())
  var proposed = Map<Key, Match>()
  propose(edit proposed, :duplicate, search.matches(words, [words]))
  propose(edit proposed, :chain, search.matches(words, [words, words]))
  heard = by_sounds(all, all.commands.keys())
  propose(edit proposed, :sound_alike, search.matches(heard, [heard], may_slip: true))
  confirmed(all, proposed)
}

fn by_words(all: Vocabulary, commands: [Id]) -> Frozen<Network> {
  Frozen.of(Network(all, commands, said => said.split(' ').list().map(word => Text(word))))
}

fn by_sounds(all: Vocabulary, commands: [Id]) -> Frozen<Network> {
  Frozen.of(Network(all, commands, sounds.pronounce))
}

// The first example of each clash is kept, since the search finds short ones first, unless a later
// one needs no slip. Duplicates have to be proposed first, as there's nothing to guess about them.
fn propose(edit proposed: Map<Key, Match>, kind: Kind, take matches: List<Match>) {
  for found in take matches {
    key = clash.key_of(kind, found.whole, found.parts)
    if kind.is_guess() and proposed.has(Key { ..key, kind: :duplicate }) { continue }
    if proposed.get(key) is some(known) and (known.slip is none or found.slip is not none) {
      continue
    }

    proposed[key] = found.older_first()
  }
}

fn confirmed(all: Vocabulary, proposed: Map<Key, Match>) -> List<Clash> {
  claim every found in result { is_real(all, found) }

  var clashes = List<Clash>()
  for key in proposed.keys().sorted_by(key => (Int(key.kind), copy key.commands)) {
    if clash.confirm(all, key.kind, proposed[key]) is some(found) { clashes.push(found) }
  }

  clashes
}
