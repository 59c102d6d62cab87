// A slow and obvious clash finder, which the real one is compared with. It lists every phrase of
// every command and every situation. It reads each phrase as it was typed, so it shares no code
// with the parser or the search.
import random { Rng }
import ./clash { Clash, Key }
import ./clashes { Index }
import ./contexts { Context, Id, everywhere }
import ./examples
import ./hearing
import ./helpers { add, add_list }
import ./limit { TooMany }
import ./phrase
import ./renaming
import ./sounds
import ./vocabulary { Vocabulary }

const words: List<Text> = ["go", "pin", "bins", "go pin"]

const parts: List<Text> = [
  "go",
  "pin",
  "bin",
  "go",
  "pin",
  "[go]",
  "(pin | bin go)",
  `{red}`,
  `{blue}`,
  `[{red} bin]`,
]

// A vocabulary, and each of its phrases as it was typed.
data World { all: Vocabulary, typed: Map<Id, Text> }

// There are only four words, so most of these vocabularies have clashes of every kind.
fn random_world(seed: u64) -> World {
  var rng = random.new(seed), all = Vocabulary(), typed = Map<Id, Text>()
  for number in 1..=4 {
    group = ["", "app", "app", "mode", "os", "os", "os", "code.language"][rng.below(8)]
    parent = rng.below(number)
    has_namesake = all.contexts.any((_, it) => it.parent == parent and it.name == "same")
    name = if has_namesake or rng.below(2) == 0 { "{number}" } else { "same" }
    all.save_context(none, Context { name, parent, group })
  }

  for name in ["red", "blue"] {
    entries = Set.of(List.filled_by(2, _ => copy words[rng.below(words.size)]))
    add_list(edit all, name, entries.keys().join("\n"))
  }

  for depth in [0, 0, 0, 0, 0, 0, 0, 0, 1, 2] {
    said = random_phrase(edit rng, depth)
    anchored = ["^", "", "", "", ""][rng.below(5)] + said + ["$", "", "", "", ""][rng.below(5)]
    if is_allowed(said) { typed[add(edit all, anchored, rng.below(5))] = anchored }
  }

  World { all, typed }
}

// One command, whose slots can often trade words with each other and with the plain words.
fn slotted_world(seed: u64) -> World {
  var rng = random.new(seed), all = Vocabulary()
  for name in ["red", "blue"] {
    entries = List.filled_by(1 + rng.below(3), _ => ["go", "pin", "go go", "go pin"][rng.below(4)])
    add_list(edit all, name, Set.of(entries.map(it => Text(it))).keys().join("\n"))
  }

  choices = ["go", "pin", "[go]", `{red}`, `{red}`, `{blue}`, `[{red}]`, `({blue} | go)`]
  var row = List.filled_by(2 + rng.below(3), _ => Text(choices[rng.below(choices.size)]))
  first = row.join(" ")
  rng.shuffle(edit row)
  said = if rng.below(2) == 0 { "go {first}" } else { "go ({first} | {row.join(" ")})" }
  id = add(edit all, said)
  World { all, typed: Map.of([id], it => (it, copy said)) }
}

// Two commands that are never duplicates, made of words that sound the same, or nearly.
fn echoing_world(seed: u64) -> World {
  var rng = random.new(seed), all = Vocabulary(), typed = Map<Id, Text>()
  echoes = ["two", "too", "to", "do", "to do", "twos", "h"]
  for name in ["red", "blue"] {
    entries = List.filled_by(2 + rng.below(4), _ => Text(echoes[rng.below(echoes.size)]))
    add_list(edit all, name, Set.of(entries).keys().join("\n"))
  }

  choices = ["to", "(do | two)", "[too]", `{red}`, `{blue}`, `[{red}]`]
  for first in ["right", ["write", "rights"][rng.below(2)]] {
    rest = List.filled_by(1 + rng.below(2), _ => Text(choices[rng.below(choices.size)]))
    said = "{first} {rest.join(" ")}"
    typed[add(edit all, said)] = said
  }

  World { all, typed }
}

// Up to three parts in a row, of which one has brackets that go `depth` deeper.
fn random_phrase(edit rng: Rng, depth: Int) -> Text {
  count = if depth == 0 { 1 + rng.below(3) } else { rng.below(2) }
  var row = List.filled_by(count, _ => copy parts[rng.below(parts.size)])
  if depth == 0 { return row.join(" ") }

  var choices = List.filled_by(rng.below(3), _ => copy parts[rng.below(parts.size)])
  choices.push(random_phrase(edit rng, depth - 1))
  rng.shuffle(edit choices)
  inside = choices.join(" | ")
  row.push(if rng.below(2) == 0 { "({inside})" } else { "[{inside}]" })
  rng.shuffle(edit row)
  row.join([" ", " ", " ", " | "][rng.below(4)])
}

// Writes a phrase out with no brackets, by putting each choice in place of the innermost pair.
fn forms(typed: Str) -> Set<Text> {
  var done = Set<Text>(), waiting: List<Text> = ["({typed.replace("^", "").replace("$", "")})"]
  while waiting.pop() is some(text) {
    close = text.bytes.find_where(c => c is ')' | ']') else {
      _ = done.add(text.words().list().join(" "))
      continue
    }

    open = text.bytes[..close].find_last_where(c => c is '(' | '[') else panic("it has no pair")
    inside = text[open + 1..close] + if text[open] == '[' { "|" } else { "" }
    for choice in inside.split('|') { waiting.push("{text[..open]} {choice} {text[close + 1..]}") }
  }

  done
}

fn is_allowed(typed: Str) -> Bool { not forms(typed).has("") and forms(typed).size <= 256 }

// What's said, and the entries that were taken for it. Each word has a space after it.
data Way { said: Text, taken: Text }

fn ways(all: Vocabulary, typed: Str) -> List<Way> {
  forms(typed).keys().flat_map(form => {
    var found: List<Way> = [Way { said: "", taken: "" }]
    for word in form.words() {
      choices: List<Way> = match word.strip_prefix(`{`)?.strip_suffix(`}`) {
        some(name) =>
          all.lists[name].entries.map(it => Way { said: it.spoken, taken: "{name}={it.spoken}," })
        none => [Way { said: word, taken: "" }]
      }

      found = found.flat_map(start => choices.map(choice => Way {
        said: "{start.said}{choice.said} ",
        taken: start.taken + choice.taken,
      }))
    }

    found
  })
}

fn phrases(all: Vocabulary, typed: Str) -> Set<Text> {
  Set.of(ways(all, typed).map(way => copy way.said))
}

// The phrases that fill a command's slots in more than one way.
fn twice_read(all: Vocabulary, typed: Str) -> List<Text> {
  var takings = Map<Text, Set<Text>>()
  for way in ways(all, typed) { _ = takings.get_or_insert(way.said, Set()).add(way.taken) }
  takings.keys().filter(said => takings[said].size > 1)
}

fn situations(all: Vocabulary) -> List<List<Id>> {
  ids = all.contexts.keys()
  subsets = List.filled_by(1 << ids.size, bits => ids.filter(id => (bits >> id) & 1 == 1))
  subsets.filter(active => {
    on = active.map(id => copy all.contexts[id])
    on.all(it => active.has(it.parent else everywhere))
      and on.all(
        a => a.group == "" or on.count(b => (b.parent, b.group) == (a.parent, a.group)) == 1
      )
      and active.all(a => active.all(b => not are_far_rivals(all, a, b)))
  })
}

fn are_far_rivals(all: Vocabulary, a: Id, b: Id) -> Bool {
  (ours, theirs) = (all.contexts[a], all.contexts[b])
  ours.group is "os" | "code.language"
    and ours.group == theirs.group
    and ours.name != theirs.name
    and not is_under(all, a, b)
    and not is_under(all, b, a)
}

fn is_under(all: Vocabulary, id: Id, outer: Id) -> Bool {
  all.contexts[id].parent is some(parent) and (parent == outer or is_under(all, parent, outer))
}

fn sound_alike(a: [Text], b: [Text]) -> Bool {
  if a.size < b.size { return sound_alike(b, a) }
  a == b or any at in 0..a.size {
    before = a[..at]
    after = a[at + 1..]
    (sounds.is_faint(a[at]) and b == before + after)
      or sounds.close_to(a[at]).any(close => b == before + [copy close] + after)
  }
}

fn expected_clashes(world: World) -> Set<Key> {
  var keys = Set<Key>()
  ids = world.typed.keys()
  said = Map.of(ids, id => (id, phrases(world.all, world.typed[id])))
  heard = Map.of(ids, id => (id, said[id].keys().map(it => sounds.pronounce(it))))
  for a in ids {
    if not twice_read(world.all, world.typed[a]).is_empty() {
      _ = keys.add(Key { kind: :duplicate, commands: [a, a] })
    }

    for b in ids {
      if a < b and said[a].keys().any(it => said[b].has(it)) {
        _ = keys.add(Key { kind: :duplicate, commands: [a, b] })
      } else if a < b and heard[a].any(one => heard[b].any(other => sound_alike(one, other))) {
        _ = keys.add(Key { kind: :sound_alike, commands: [a, b] })
      }

      rests = said[a].keys().flat_map(whole => after_each(said[b], whole))
      for c in ids {
        is_anchored = world.typed[b].ends_with("$") or world.typed[c].starts_with("^")
        if not is_anchored and rests.any(rest => said[c].has(rest)) {
          _ = keys.add(Key { kind: :chain, commands: [a, b, c] })
        }
      }
    }
  }

  possible = situations(world.all)
  Set.of(
    keys.keys().filter(
      key => possible.any(
        active => key.commands.all(id => active.has(world.all.commands[id].context))
      )
    )
  )
}

// What's left of `whole` after each of the `openings` that it begins with.
fn after_each(openings: Set<Text>, whole: Str) -> List<Text> {
  openings.keys().filter_map(opening => whole.strip_prefix(opening).map(rest => Text(rest)))
}

test "brackets give just the forms that writing them out does, however they nest" (seed: u64) {
  var rng = random.new(seed)
  for depth in 0..=4 { expect_same_forms(random_phrase(edit rng, depth)) }
}

// These rows fall on both sides of the limit, and many of their ways through come to the same form.
test "a phrase is refused for its forms only if too many of them differ" (seed: u64) {
  var rng = random.new(seed)
  brackets = ["[go]", "[go]", "[go]", `[{red}]`, "(go | go go)", "[pin | bin]"]
  row = List.filled_by(7 + rng.below(4), _ => Text(brackets[rng.below(brackets.size)]))
  expect_same_forms("pin {row.join(" ")}")
}

fn expect_same_forms(typed: Str) {
  parsed = phrase.parse(typed) catch _ {
    expect not is_allowed(typed)
    return
  }

  written = parsed.forms.map(
    form => form
      .map(token => match token {
        :word(word) => copy word
        :slot(list) => "\{{list}}"
      })
      .join(" ")
  )
  expect is_allowed(typed) and written.sorted() == forms(typed).keys().sorted()
  expect forms(parsed.text()) == forms(typed)
}

expect forms(`a [b (c | [{d}])] | e`).keys().sorted() == ["a", "a b", "a b c", `a b {d}`, "e"]

test "the search finds just the clashes that listing everything does, once each" (seed: u64) {
  world = random_world(seed)
  keys = clashes.find(world.all).map(found => found.key())
  expect Set.of(keys) == expected_clashes(world)
  expect Set.of(keys).size == keys.size
}

test "a command is its own duplicate just when some words fill its slots in two ways" (seed: u64) {
  for round in 0..10 {
    world = slotted_world(seed +% u64(round))
    expect Set.of(clashes.find(world.all).map(found => found.key())) == expected_clashes(world)
  }
}

test "many of the slotted commands have two readings, and many don't" {
  worlds = List.filled_by(60, seed => slotted_world(u64(seed)))
  expect 15 < worlds.count(it => twice_read(it.all, it.typed.values()[0]).is_empty()) < 45
}

test "the random vocabularies have plenty to find, and brackets inside brackets" {
  worlds = List.filled_by(20, seed => random_world(u64(seed)))
  keys = worlds.flat_map(world => expected_clashes(world).keys())
  expect keys.count(key => key.kind == :duplicate) > 20
  expect keys.count(key => key.kind == :chain) > 20
  expect keys.count(key => key.kind == :sound_alike) > 20
  expect worlds.count(world => world.typed.any((_, typed) => is_nested(typed))) > 10
}

fn is_nested(typed: Str) -> Bool {
  brackets = typed.bytes.filter(c => "([])".has(c))
  any at in 1..brackets.size { "([".has(brackets[at - 1]) and "([".has(brackets[at]) }
}

test "a search for one command's clashes finds just those" (seed: u64) {
  world = random_world(seed)
  expected = expected_clashes(world).keys()
  for id in world.typed.keys() {
    found = clashes.involving(world.all, id, Index.without(world.all, id))
    expect Set.of(found.map(it => it.key())) == Set.of(expected.filter(key => key.commands.has(id)))
  }
}

test "a search gives up just when there are more clashes than its limit" (seed: u64) {
  world = random_world(seed)
  (all, expected) = (world.all, expected_clashes(world).keys())
  expect clashes.find(all, limit: expected.size) == clashes.find(all)
  if expected.size > 0 {
    expect clashes.find(all, limit: expected.size - 1) fails TooMany {}
  }

  for id in world.typed.keys() {
    (own, others) = (expected.count(key => key.commands.has(id)), Index.without(all, id))
    expect clashes.involving(all, id, others, limit: own).size == own
    if own > 0 {
      expect clashes.involving(all, id, others, limit: own - 1) fails TooMany {}
    }
  }
}

// All that a mark on this clash silences. Each is what's said on its two sides.
fn silenced(world: World, key: Key) -> Set<(Text, Text)> {
  said = key.commands.map(id => phrases(world.all, world.typed[id]))
  exact = match key.kind {
    :duplicate if key.commands[0] == key.commands[1] =>
      twice_read(world.all, world.typed[key.commands[0]])
    :duplicate => said[0].keys().filter(it => said[1].has(it))
    :chain => said[0].keys().filter(it => after_each(said[1], it).any(rest => said[2].has(rest)))
    :sound_alike => return alike_pairs(said[0].keys(), said[1].keys())
  }

  Set.of(exact.map(it => (copy it, copy it)))
}

fn alike_pairs(ours: [Text], theirs: [Text]) -> Set<(Text, Text)> {
  var pairs = Set<(Text, Text)>()
  heard = theirs.map(it => sounds.pronounce(it))
  for one in ours {
    own = sounds.pronounce(one)
    for at, other in theirs {
      if sound_alike(own, heard[at]) { _ = pairs.add((one, other)) }
    }
  }

  pairs
}

fn wording(found: Clash) -> (Text, Text) {
  ("{found.whole.said()} ", found.parts.map(part => "{part.said()} ").join(""))
}

test "a clash's other examples are different ones that its mark silences, and all if there's room" (
  seed: u64,
) {
  for world in [random_world(seed), slotted_world(seed), echoing_world(seed)] {
    for found in clashes.find(world.all) {
      expected = silenced(world, found.key())
      others = examples.others(world.all, found, 6)
      shown = [wording(found)] + others.map(wording)
      expect others.all(it => it.key() == found.key()) and shown.all(it => expected.has(it))
      expect Set.of(shown).size == shown.size and shown.size == min(expected.size, 7)
    }
  }
}

test "the echoing commands have guesses with few pairs, and with more than a card shows" {
  counts = List
    .filled_by(60, seed => echoing_world(u64(seed)))
    .map(world => silenced(world, Key { kind: :sound_alike, commands: world.typed.keys() }).size)
  expect counts.count(it => 1 < it < 7) > 10 and counts.count(it => it >= 7) > 3
}

test "a rename that's offered has no clash, and one that's turned down has" (seed: u64) {
  world = random_world(seed)
  all = world.all
  id = all.commands.keys().first() else return
  for target in renaming.targets(all.commands[id].phrase) {
    advice = renaming.advise(all, id, target, ["go", "pins", "zap"], Index.without(all, id))
    for verdict in advice.offers + advice.turned_down {
      var renamed = copy world
      renamed.typed[id] = verdict.phrase.text()
      own = expected_clashes(renamed).keys().filter(key => key.commands.has(id))
      expect own.is_empty() == advice.offers.has(verdict)

      // Its reason is one of its clashes, and of the worst kind.
      if verdict.clash is some(reason) {
        expect own.has(reason.key()) and own.all(key => Int(reason.kind) <= Int(key.kind))
      }
    }
  }
}

test "an utterance is heard in just the ways that listing everything gives" (seed: u64) {
  var rng = random.new(seed)
  said = List.filled_by(1 + rng.below(3), _ => copy words[rng.below(words.size)]).join(" ")
  expect_same_hearings(random_world(seed), said, rng.below(5))
}

test "a command is heard twice for just the words that fill its slots in two ways" (seed: u64) {
  world = slotted_world(seed)
  var rng = random.new(seed), said = phrases(world.all, world.typed.values()[0]).keys()
  rng.shuffle(edit said)
  for one in said[..min(said.size, 5)] { expect_same_hearings(world, one.trim(), everywhere) }
}

fn expect_same_hearings(world: World, said: Str, context: Id) {
  var tried = copy world
  id = add(edit tried.all, said, context)
  tried.typed[id] = said
  expected = expected_clashes(tried).keys().filter_map(key => {
    is_heard = if key.kind == :chain { key.commands[0] == id } else { key.commands.has(id) }
    if is_heard {
      some(Key { ..key, commands: key.commands.filter(it => it != id) })
    } else {
      none
    }
  })

  spoken = said.words().list().map(word => Text(word))
  heard = hearing.hear(world.all, spoken, context, Index.of_all(world.all))
  keys =
    heard.map(it => Key { kind: it.kind.clash_kind, commands: it.readings.map(one => one.command) })
  twice = expected.filter(
    key => key.kind == :duplicate
      and twice_read(world.all, world.typed[key.commands[0]]).has("{said} ")
  )
  expect Set.of(keys) == Set.of(expected) and keys.size == expected.size + twice.size
  expect twice.all(key => keys.count(it => it == key) == 2) and Set.of(heard).size == heard.size
}
