// Which clashes a list shows, and the figures that go with it.
import ./clash { Clash, Kind, is_real }
import ./contexts { Id, is_inside }
import ./examples { are_all_different, show_all }
import ./readings
import ./register { Register }
import ./vocabulary { Vocabulary }

const others_shown = 5

pub table Filter | label: Str     | kind: Kind? {
  open           | "Open"         | none
  duplicates     | "Duplicates"   | :duplicate
  chains         | "Two in a row" | :chain
  guesses        | "Guesses"      | :sound_alike
  deliberate     | "Deliberate"   | none
}

spec fn is_under(register: Register, found: Clash, filter: Filter) -> Bool {
  is_open = not register.marks.has(found.key())
  match filter {
    :open => is_open
    :duplicates => is_open and found.kind == :duplicate
    :chains => is_open and found.kind == :chain
    :guesses => is_open and found.kind == :sound_alike
    :deliberate => not is_open
  }
}

pub fn filtered(register: Register, clashes: [Clash], filter: Filter) -> List<Clash> {
  // Each filter shows all of its kind, once each and in order.
  claim result == clashes.filter(found => is_under(register, found, filter))

  silent = Set.of(register.marks)
  clashes.filter(found => {
    is_kind = filter.kind is none or filter.kind == found.kind
    is_kind and silent.has(found.key()) == (filter == :deliberate)
  })
}

// The clashes that have a command in this context, or in one that's inside it.
pub fn within(all: Vocabulary, clashes: [Clash], context: Id) -> List<Clash> {
  claim result == clashes.filter(found => touches(all, found, context))

  inside = Set.of(all.commands_within(context))
  prove every found in clashes {
    found.key().commands.any(id => inside.has(id)) == touches(all, found, context)
  }

  clashes.filter(found => found.key().commands.any(id => inside.has(id)))
}

spec fn touches(all: Vocabulary, found: Clash, context: Id) -> Bool {
  any id: Id {
    found.involves(id)
      and all.commands.get(id) is some(command)
      and is_inside(all.contexts, command.context, context)
  }
}

// What a mark on a clash silences, besides its own example.
pub data Coverage { others: List<Clash>, has_more: Bool }

pub fn coverage(all: Vocabulary, known: Clash) -> Coverage {
  // Each has the readings that the clash is about, and the same mark silences it.
  claim every other in result.others { is_real(all, other) and other.key() == known.key() }
  claim result.others.size <= 5 and are_all_different([known] + result.others)

  // Either nothing is left out, or there are five and another example that's none of them.
  claim if result.has_more {
    result.others.size == 5 and any more: Clash {
      is_real(all, more)
        and more.key() == known.key()
        and are_all_different([known] + result.others + [more])
    }
  } else {
    show_all(all, [known] + result.others, known)
  }

  found = examples.others(all, known, others_shown + 1)
  Coverage { others: found[..min(found.size, others_shown)], has_more: found.size > others_shown }
}

// Guesses are never counted in with the clashes that are certain.
pub data Tally { exact: Int = 0, guesses: Int = 0 }

pub fn tally(clashes: [Clash]) -> Tally {
  claim result.exact == clashes.count(found => found.kind is :duplicate | :chain)
  claim result.guesses == clashes.count(found => found.kind == :sound_alike)

  guesses = clashes.count(found => found.kind.is_guess())
  Tally { exact: clashes.size - guesses, guesses }
}

pub fn tally_by_command(clashes: [Clash]) -> Map<Id, Tally> {
  var tallies = Map<Id, Tally>()
  for found in clashes {
    for id in Set.of(found.key().commands) {
      edit own = tallies.get_or_insert(id, Tally {})
      if found.kind.is_guess() { own.guesses += 1 } else { own.exact += 1 }
    }
  }

  tallies
}

pub fn Tally.summary(self) -> Text {
  exact = if @exact == 0 { "No clashes" } else { @exact.with_noun("clash", "clashes") }
  if @guesses == 0 { exact } else { "{exact}, {@guesses.with_noun("guess", "guesses")}" }
}

// Says how many commands there are, and how many things can be said for them.
pub fn extent(all: Vocabulary, commands: [Id]) -> Text {
  ways = commands.sum(id => readings.count(all, all.commands[id].phrase))
  "{commands.size.with_noun("command", "commands")}, said in {ways_text(ways)}"
}

pub fn ways_text(ways: Int) -> Text {
  if ways >= readings.countless { "a billion ways or more" } else { ways.with_noun("way", "ways") }
}

expect Tally { guesses: 1 }.summary() == "No clashes, 1 guess"
expect Tally { exact: 2 }.summary() == "2 clashes"
expect ways_text(1234) == "1,234 ways" and ways_text(readings.countless) == "a billion ways or more"
