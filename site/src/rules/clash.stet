// A clash between commands. The search proposes each one, and only `confirm` can make it.
import json { Json }
import ./contexts { Id, has_all, is_situation }
import ./readings { Reading, are_different, is_reading }
import ./network { Spelling }
import ./sounds
import ./vocabulary { Vocabulary, are_active, are_chainable, are_together }
import ./walks { Match, Slip }

pub type Kind = duplicate | chain | sound_alike
pub Kind is Json

pub fn Kind.is_guess(self) -> Bool { self == :sound_alike }

// How many commands a clash of this kind names.
pub fn Kind.command_count(self) -> Size {
  if self == :chain { 3 } else { 2 }
}

// What a clash is between. In a chain the whole command comes first, and otherwise the older one. A
// command that has two readings is named twice.
pub data Key { kind: Kind, commands: List<Id> }
pub Key is Json

pub fn Key.of(kind: Kind, commands: [Id]) -> Key {
  claim result.kind == kind
  claim if commands.size == kind.command_count() { result.covers(kind, commands) }

  Key { kind, commands: if kind == :chain { copy commands } else { commands.sorted() } }
}

pub type Clash {
  pub readonly kind: Kind,
  pub readonly whole: Reading,
  pub readonly parts: List<Reading>,
  // Contexts that can all be active at once, and in which every command here is.
  pub readonly situation: List<Id>,
  pub readonly slip: Slip?,
}
  // A duplicate has one other reading, and a chain has two in a row. Both have the very same words.
  claim match @kind {
    :duplicate =>
      @parts.size == 1 and are_different(@whole, @parts[0]) and @whole.said() == @parts[0].said()
    :chain => @parts.size == 2 and @whole.said() == "{@parts[0].said()} {@parts[1].said()}"
    :sound_alike => @parts.size == 1 and @parts[0].command != @whole.command
  }
  // It's called a guess exactly when its two readings aren't the same words.
  claim @kind.is_guess() == (@whole.said() != @parts.map(part => part.said()).join(" "))

// Each reading is one that its command really has, and they can all be active at the same moment.
// They're the same words, unless it's a guess.
pub spec fn is_real(all: Vocabulary, clash: Clash) -> Bool {
  is_situation(all.contexts, clash.situation)
    and is_heard(all, clash.whole, clash.situation)
    and (every part in clash.parts { is_heard(all, part, clash.situation) })
    and if clash.kind == :chain {
      clash.whole.words() == clash.parts[0].words() + " " + clash.parts[1].words()
        and are_chainable(all, clash.parts[0].command, clash.parts[1].command)
    } else {
      (clash.whole.words() == clash.parts[0].words()) == (clash.kind == :duplicate)
    }
}

pub spec fn is_heard(all: Vocabulary, reading: Reading, active: [Id]) -> Bool {
  is_reading(all, reading) and active.has(all.commands[reading.command].context)
}

// These readings really do get in each other's way, so the person has to be told.
pub spec fn collide(all: Vocabulary, kind: Kind, example: Match) -> Bool {
  whole = example.whole
  is_reading(all, whole)
    and (every part in example.parts { is_reading(all, part) })
    and are_together(all, example.commands())
    and match (kind, example.parts[..]) {
      (:duplicate, [other]) => are_different(whole, other) and whole.words() == other.words()
      (:chain, [first, second]) => whole.words() == first.words() + " " + second.words()
        and are_chainable(all, first.command, second.command)
      (:sound_alike, [other]) => other.command != whole.command
        and sounds.are_alike(Spelling.sounds.of(whole.pieces), Spelling.sounds.of(other.pieces))
      else => false
    }
}

// `collide` isn't too narrow, which would leave nothing to miss: each real exact clash is one.
pub proof fn exact_clashes_collide(all: Vocabulary, clash: Clash) {
  require is_real(all, clash), not clash.kind.is_guess()

  claim collide(all, clash.kind, clash.example())
}

// It's a clash of that kind between just those commands, though a duplicate will do for a guess.
pub spec fn Key.covers(self, kind: Kind, commands: [Id]) -> Bool {
  if kind == :chain { return @kind == :chain and @commands == commands }
  (@kind == kind or @kind == :duplicate)
    and commands is [a, b]
    and @commands == [min(a, b), max(a, b)]
}

// These commands can be active together. In a chain, the two in a row can be said that way.
pub spec fn can_meet(all: Vocabulary, commands: [Id]) -> Bool {
  are_together(all, commands)
    and if commands is [_, first, second] { are_chainable(all, first, second) }
}

// Returns none if the commands can never be active together, or if an anchor rules out the chain.
pub fn confirm(all: Vocabulary, kind: Kind, found: Match) -> Clash? {
  claim if result is some(clash) {
    is_real(all, clash)
      and clash.kind == kind
      and clash.whole == found.whole
      and clash.parts == found.parts
  }

  claim (result is none) == not can_meet(all, found.commands())

  if not is_example(all, kind, found) {
    panic("the search gave an example that doesn't read both ways")
  }

  if found.parts[..] is [first, second] {
    if all.commands[first.command].phrase.anchors.at_end { return none }
    if all.commands[second.command].phrase.anchors.at_start { return none }
  }

  wanted = [all.commands[found.whole.command].context]
    + found.parts.map(part => all.commands[part.command].context)
  situation = try contexts.situation_with(all.contexts, wanted)
  Clash { kind, whole: found.whole, parts: found.parts, situation, slip: found.slip }
}

fn is_example(all: Vocabulary, kind: Kind, found: Match) -> Bool {
  if not found.whole.is_valid(all) or found.parts.any(part => not part.is_valid(all)) {
    return false
  }

  said = found.whole.said()
  match (kind, found.parts[..]) {
    (:duplicate, [other]) => said == other.said()
      and (other.command != found.whole.command or other.fillings() != found.whole.fillings())
    (:chain, [first, second]) => said == "{first.said()} {second.said()}"
    (:sound_alike, [other]) => other.command != found.whole.command and said != other.said()
    else => false
  }
}

pub spec fn Clash.involves(self, id: Id) -> Bool {
  @whole.command == id or any part in @parts { part.command == id }
}

pub fn Clash.key(self) -> Key {
  // It names every command in the clash, and no other.
  claim result.kind == @kind and every id: Id { result.commands.has(id) == @involves(id) }

  // It doesn't depend on the example, or on which of two commands was called the whole.
  claim result.commands
    == if @kind == :chain {
      [@whole.command, @parts[0].command, @parts[1].command]
    } else {
      [min(@whole.command, @parts[0].command), max(@whole.command, @parts[0].command)]
    }

  Key.of(@kind, [@whole.command] + @parts.map(part => part.command))
}

pub spec fn Clash.example(self) -> Match { Match { whole: @whole, parts: @parts } }

pub fn Clash.readings(self) -> List<Reading> { [copy @whole] + @parts }

// It's between two readings of one command.
pub fn Clash.is_internal(self) -> Bool {
  @kind == :duplicate and @whole.command == @parts[0].command
}

// What's said for its other reading, which is the whole's words unless it's a guess.
pub fn Clash.rival_said(self) -> Text {
  if @kind.is_guess() { @parts[0].said() } else { @whole.said() }
}

pub fn Clash.is_worded_like(self, other: Clash) -> Bool {
  @whole.said() == other.whole.said() and @rival_said() == other.rival_said()
}
