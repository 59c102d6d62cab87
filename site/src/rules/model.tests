// A slow and obvious clash finder, which the real one is compared with. It lists every phrase of
// every command and every situation, and shares no code with the search.
import random
import ./clash { Key }
import ./clashes
import ./contexts { Context, Id, everywhere }
import ./helpers { add, add_list }
import ./renaming
import ./sounds
import ./vocabulary { Vocabulary }

const words: List<Text> = ["go", "pin", "bins", "go pin"]

const parts: List<Text> = [
  "go",
  "pin",
  "bin",
  "go",
  "pin",
  "[go]",
  "(pin | bin go)",
  `{red}`,
  `{blue}`,
  `[{red} bin]`,
]

// There are only four words, so most of these vocabularies have clashes of every kind.
pub fn random_vocabulary(seed: u64) -> Vocabulary {
  var rng = random.new(seed), all = Vocabulary()
  for number in 1..=4 {
    group = ["", "app", "app", "mode"][rng.below(4)]
    all.save_context(none, Context { name: "{number}", parent: rng.below(number), group })
  }

  for name in ["red", "blue"] {
    entries = Set.of(List.filled_by(2, _ => copy words[rng.below(words.size)]))
    add_list(edit all, name, entries.keys().join("\n"))
  }

  for _ in 0..8 {
    said = List.filled_by(1 + rng.below(3), _ => copy parts[rng.below(parts.size)]).join(" ")
    _ = add(edit all, said, rng.below(5)) catch _ { continue }  // It was all optional.
  }

  all
}

fn phrases(all: Vocabulary, id: Id) -> List<Text> {
  all.commands[id].phrase.forms.flat_map(form => {
    var said: List<Text> = [""]
    for token in form {
      choices: List<Text> = match token {
        :word(word) => [word]
        :slot(name) => all.lists[name].entries.map(entry => copy entry.spoken)
      }

      said = said.flat_map(start => choices.map(choice => "{start}{choice} "))
    }

    said
  })
}

fn situations(all: Vocabulary) -> List<List<Id>> {
  ids = all.contexts.keys()
  subsets = List.filled_by(1 << ids.size, bits => ids.filter(id => (bits >> id) & 1 == 1))
  subsets.filter(active => {
    on = active.map(id => copy all.contexts[id])
    on.all(it => active.has(it.parent else everywhere))
      and on.all(
        a => a.group == "" or on.count(b => (b.parent, b.group) == (a.parent, a.group)) == 1
      )
  })
}

fn sound_alike(a: [Text], b: [Text]) -> Bool {
  if a.size < b.size { return sound_alike(b, a) }
  a == b or any at in 0..a.size {
    before = a[..at]
    after = a[at + 1..]
    (sounds.is_faint(a[at]) and b == before + after)
      or sounds.close_to(a[at]).any(close => b == before + [copy close] + after)
  }
}

fn expected_clashes(all: Vocabulary) -> Set<Key> {
  var keys = Set<Key>()
  said = Map.of(all.commands.keys(), id => (id, phrases(all, id)))
  heard = Map.of(said.keys(), id => (id, said[id].map(it => sounds.pronounce(it))))
  for active in situations(all) {
    ids = all.commands.keys().filter(id => active.has(all.commands[id].context))
    for a in ids {
      for b in ids {
        if a < b and said[a].any(it => said[b].has(it)) {
          _ = keys.add(Key { kind: :duplicate, commands: [a, b] })
        } else if a < b and heard[a].any(one => heard[b].any(other => sound_alike(one, other))) {
          _ = keys.add(Key { kind: :sound_alike, commands: [a, b] })
        }

        for c in ids {
          if said[b].any(first => said[c].any(second => said[a].has(first + second))) {
            _ = keys.add(Key { kind: :chain, commands: [a, b, c] })
          }
        }
      }
    }
  }

  keys
}

test "the search finds just the clashes that listing everything does, once each" (seed: u64) {
  all = random_vocabulary(seed)
  keys = clashes.find(all).map(found => found.key())
  expect Set.of(keys) == expected_clashes(all)
  expect Set.of(keys).size == keys.size
}

test "the random vocabularies have plenty to find" {
  keys = List
    .filled_by(20, seed => expected_clashes(random_vocabulary(u64(seed))).keys())
    .flat_map(it => it)
  expect keys.count(key => key.kind == :duplicate) > 20
  expect keys.count(key => key.kind == :chain) > 20
  expect keys.count(key => key.kind == :sound_alike) > 20
}

test "a search for one command's clashes finds just those" (seed: u64) {
  all = random_vocabulary(seed)
  expected = expected_clashes(all).keys()
  for id in all.commands.keys() {
    found = clashes.involving(all, id, clashes.Index.without(all, id))
    expect Set.of(found.map(it => it.key())) == Set.of(expected.filter(key => key.commands.has(id)))
  }
}

test "a rename that's offered has no clash, and one that's turned down has" (seed: u64) {
  all = random_vocabulary(seed)
  id = all.commands.keys().first() else return
  for target in renaming.targets(all.commands[id].phrase) {
    advice = renaming.advise(all, id, target, ["go", "pins", "zap"], clashes.Index.without(all, id))
    for verdict in advice.offers + advice.turned_down {
      var renamed = copy all
      renamed.commands[id].phrase = verdict.phrase
      is_clear = expected_clashes(renamed).keys().all(key => not key.commands.has(id))
      expect is_clear == advice.offers.has(verdict)
    }
  }
}
