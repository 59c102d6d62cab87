// An example of each clash that the searches have come upon. They stop once there's no more room.
import ./clash { Clash, Key, Kind, is_real }
import ./contexts { Id }
import ./limit { TooMany }
import ./vocabulary { Vocabulary }
import ./walks { Match }

pub type Proposals { pub readonly room: Int, examples: Map<Key, Match> }
  claim 0 < @room and @examples.size <= @room
  claim every key, example in @examples { key.covers(key.kind, example.commands()) }

// It has room for one more than the limit, which shows that there are too many.
pub fn Proposals.up_to(limit: Size) -> Proposals {
  Proposals { room: Int(limit) + 1, examples: Map() }
}

pub fn Proposals.first_only() -> Proposals { Proposals { room: 1, examples: Map() } }

pub fn Proposals.is_full(self) -> Bool { @examples.size >= @room }

// Either way, there's no need to look for this clash.
pub spec fn Proposals.has_or_is_full(self, kind: Kind, commands: [Id]) -> Bool {
  @is_full() or any key, _ in @examples { key.covers(kind, commands) }
}

pub spec fn Proposals.has(self, key: Key) -> Bool { @examples.has(key) }

pub fn Proposals.all_involve(self, id: Id) -> Bool {
  claim result == every key: Key { not @has(key) or key.commands.has(id) }

  @examples.all((key, _) => key.commands.has(id))
}

pub spec fn Proposals.keep(self, earlier: Proposals) -> Bool {
  @room == earlier.room
    and @examples.size >= earlier.examples.size
    and every key, _ in earlier.examples { @examples.has(key) }
}

// The first example of each clash is kept, since the search finds short ones first, unless a later
// one needs no slip. Duplicates have to be searched for first, as there's nothing to guess about
// them.
pub fn Proposals.want(self, kind: Kind, commands: [Id], has_slip: Bool) -> Bool {
  claim if result { not @is_full() }
  claim if not result and commands.size == kind.command_count() { @has_or_is_full(kind, commands) }

  if @is_full() { return false }
  key = Key.of(kind, commands)
  if kind.is_guess() and @examples.has(Key { ..key, kind: :duplicate }) { return false }
  known = @examples.get(key) else return true
  known.slip is not none and not has_slip
}

// Its commands have to be able to meet, or it would count toward the limit without being a clash.
pub fn Proposals.add(edit self, kind: Kind, found: Match) {
  require found.parts.size == kind.command_count() - 1
  claim @keep(old self) and @has_or_is_full(kind, found.commands())

  commands = [found.whole.command] + found.parts.map(part => part.command)
  if not @want(kind, commands, has_slip: found.slip is not none) { return }
  @examples[Key.of(kind, commands)] = found.older_first()
}

// One of these clashes is between the example's commands.
pub spec fn reports(clashes: [Clash], kind: Kind, example: Match) -> Bool {
  any found in clashes { found.key().covers(kind, example.commands()) }
}

pub spec fn are_distinct(clashes: [Clash]) -> Bool {
  every later in 0..clashes.size {
    every earlier in 0..later { clashes[earlier].key() != clashes[later].key() }
  }
}

pub spec fn are_more_than(all: Vocabulary, limit: Int, clashes: [Clash]) -> Bool {
  clashes.size > limit and are_distinct(clashes) and every found in clashes { is_real(all, found) }
}

// Returns a clash for each example, with duplicates first and guesses last. If it's full, the
// searches may have stopped short.
pub fn Proposals.confirmed(self, all: Vocabulary) -> List<Clash> fails TooMany {
  claim if succeeds {
    are_distinct(result)
      and result.size < @room
      and every found in result { is_real(all, found) and @has(found.key()) }
  }

  claim if succeeds {
    every kind: Kind {
      every example: Match {
        if @has_or_is_full(kind, example.commands()) { reports(result, kind, example) }
      }
    }
  }

  claim if fails {
    any clashes: List<Clash> {
      are_more_than(all, @room - 1, clashes) and every found in clashes { @has(found.key()) }
    }
  }

  var clashes = List<Clash>()
  keys = @examples.keys().sorted_by(key => (Int(key.kind), copy key.commands))
  for at, key in keys {
    invariant clashes.size == at
    invariant every found in clashes { is_real(all, found) and keys[..at].has(found.key()) }
    invariant are_distinct(clashes)
    invariant every done in keys[..at] {
      any found in clashes { found.key() == done }
    }

    prove not keys[..at].has(key)
    clashes.push(@confirm(all, key))
  }

  // It only gives up once they've all been confirmed, so there really are too many.
  if @is_full() {
    prove are_more_than(all, @room - 1, clashes)
    fail TooMany {}
  }

  clashes
}

// Returns the clash that was proposed first.
pub fn Proposals.first(self, all: Vocabulary) -> Clash? {
  claim if result is some(found) { is_real(all, found) and @has(found.key()) }
  claim if result is none {
    every kind: Kind {
      every example: Match { not @has_or_is_full(kind, example.commands()) }
    }
  }

  @confirm(all, try @examples.keys().first())
}

fn Proposals.confirm(self, all: Vocabulary, key: Key) -> Clash {
  claim is_real(all, result) and result.key() == key

  clash.confirm(all, key.kind, @examples[key]) else panic("its commands can meet")
}
