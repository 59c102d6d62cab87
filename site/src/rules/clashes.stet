// Finds the clashes in a vocabulary.
import ./clash { Clash, Key, Kind, is_real }
import ./contexts { Id }
import ./network { Network }
import ./search { Match }
import ./vocabulary { Vocabulary }

// Returns one clash for each set of commands that has any, with duplicates first.
pub fn find(all: Vocabulary) -> List<Clash> {
  claim every found in result { is_real(all, found) }

  words = by_words(all, all.commands.keys())
  var proposed = Map<Key, Match>()
  propose(edit proposed, :duplicate, search.matches(words, [words]))
  propose(edit proposed, :chain, search.matches(words, [words, words]))
  confirmed(all, proposed)
}

fn by_words(all: Vocabulary, commands: [Id]) -> Frozen<Network> {
  Frozen.of(Network(all, commands, said => said.split(' ').list().map(word => Text(word))))
}

// The first example of each clash is kept, since the search finds short ones first.
fn propose(edit proposed: Map<Key, Match>, kind: Kind, take matches: List<Match>) {
  for found in take matches {
    _ = proposed.get_or_insert(clash.key_of(kind, found.whole, found.parts), found)
  }
}

fn confirmed(all: Vocabulary, proposed: Map<Key, Match>) -> List<Clash> {
  claim every found in result { is_real(all, found) }

  var clashes = List<Clash>()
  for key in proposed.keys().sorted_by(key => (Int(key.kind), copy key.commands)) {
    if clash.confirm(all, key.kind, proposed[key]) is some(found) { clashes.push(found) }
  }

  clashes
}
