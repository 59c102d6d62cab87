// An example of each clash that the searches have come upon, up to one more than a limit.
import ./clash { Clash, Key, Kind, is_real }
import ./contexts { Id }
import ./search { Match }
import ./vocabulary { Vocabulary }

pub type Proposals { pub readonly limit: Size, examples: Map<Key, Match> }
  claim @examples.size <= @limit + 1
  claim every key, example in @examples {
    key == clash.key_of(key.kind, example.whole, example.parts)
  }

pub fn Proposals.new(limit: Size) -> Proposals { Proposals { limit, examples: Map() } }

// There are more clashes than the limit, so every search can stop.
pub fn Proposals.is_full(self) -> Bool { @examples.size > @limit }

// There's no need to look for this clash, since it's here or there's no room for it.
pub spec fn Proposals.cover(self, kind: Kind, commands: [Id]) -> Bool {
  @is_full() or any key, _ in @examples { key.covers(kind, commands) }
}

pub spec fn Proposals.keep(self, earlier: Proposals) -> Bool {
  @limit == earlier.limit
    and @examples.size >= earlier.examples.size
    and every key, _ in earlier.examples { @examples.has(key) }
}

// The first example of each clash is kept, since the search finds short ones first, unless a later
// one needs no slip. Duplicates have to be searched for first, as there's nothing to guess about
// them.
pub fn Proposals.want(self, kind: Kind, commands: [Id], has_slip: Bool) -> Bool {
  claim if result { not @is_full() }
  claim if not result and commands.size == kind.command_count() { @cover(kind, commands) }

  if @is_full() { return false }
  key = Key.of(kind, commands)
  if kind.is_guess() and @examples.has(Key { ..key, kind: :duplicate }) { return false }
  known = @examples.get(key) else return true
  known.slip is not none and not has_slip
}

// Its commands have to be able to meet, or it would count toward the limit without being a clash.
pub fn Proposals.add(edit self, kind: Kind, found: Match) {
  claim @keep(old self)
  claim if found.commands().size == kind.command_count() { @cover(kind, found.commands()) }

  commands = [found.whole.command] + found.parts.map(part => part.command)
  if not @want(kind, commands, has_slip: found.slip is not none) { return }
  example = found.older_first()
  @examples[clash.key_of(kind, example.whole, example.parts)] = example
}

// One of these clashes is between the example's commands.
pub spec fn reports(clashes: [Clash], kind: Kind, example: Match) -> Bool {
  any found in clashes { found.key().covers(kind, example.commands()) }
}

pub spec fn are_distinct(clashes: [Clash]) -> Bool {
  every later in 0..clashes.size {
    every earlier in 0..later { clashes[earlier].key() != clashes[later].key() }
  }
}

// Returns a clash for each example, with duplicates first and guesses last.
pub fn Proposals.confirmed(self, all: Vocabulary) -> List<Clash> {
  claim every found in result { is_real(all, found) }
  claim are_distinct(result)
  claim result.size > @limit or every kind: Kind {
    every example: Match {
      if @cover(kind, example.commands()) { reports(result, kind, example) }
    }
  }

  var clashes = List<Clash>()
  keys = @examples.keys().sorted_by(key => (Int(key.kind), copy key.commands))
  for at, key in keys {
    invariant clashes.size == at
    invariant every found in clashes { is_real(all, found) and keys[..at].has(found.key()) }
    invariant are_distinct(clashes)
    invariant every done in keys[..at] {
      any found in clashes { found.key() == done }
    }

    prove not keys[..at].has(key)
    found = clash.confirm(all, key.kind, @examples[key]) else panic("its commands can meet")
    clashes.push(found)
  }

  clashes
}
