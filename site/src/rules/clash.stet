// A clash between commands. The search proposes each one, and only `confirm` can make it.
import json { Json }
import ./contexts { Id, has_all, is_situation }
import ./readings { Reading, is_reading }
import ./search { Match, Slip }
import ./vocabulary { Vocabulary }

pub type Kind = duplicate | chain | sound_alike
pub Kind is Json

pub fn Kind.is_guess(self) -> Bool { self == :sound_alike }

// What a clash is between. In a chain the whole command comes first, and otherwise the older one.
pub data Key { kind: Kind, commands: List<Id> }
pub Key is Json

pub type Clash {
  pub readonly kind: Kind,
  pub readonly whole: Reading,
  pub readonly parts: List<Reading>,
  // Contexts that can all be active at once, and in which every command here is.
  pub readonly situation: List<Id>,
  pub readonly slip: Slip?,
}
  // A duplicate has one other reading, and a chain has two in a row. Both have the very same words.
  claim match @kind {
    :duplicate =>
      @parts.size == 1 and @parts[0].command != @whole.command and @whole.said() == @parts[0].said()
    :chain => @parts.size == 2 and @whole.said() == "{@parts[0].said()} {@parts[1].said()}"
    :sound_alike => @parts.size == 1 and @parts[0].command != @whole.command
  }
  // It's called a guess exactly when its two readings aren't the same words.
  claim @kind.is_guess() == (@whole.said() != @parts.map(part => part.said()).join(" "))

// Each reading is one that its command really has, and they can all be active at the same moment.
pub spec fn is_real(all: Vocabulary, clash: Clash) -> Bool {
  is_situation(all.contexts, clash.situation)
    and is_heard(all, clash.whole, clash.situation)
    and every part in clash.parts { is_heard(all, part, clash.situation) }
}

spec fn is_heard(all: Vocabulary, reading: Reading, active: [Id]) -> Bool {
  is_reading(all, reading) and active.has(all.commands[reading.command].context)
}

// Returns none if the commands can never be active together.
pub fn confirm(all: Vocabulary, kind: Kind, found: Match) -> Clash? {
  claim if result is some(clash) {
    is_real(all, clash)
      and clash.kind == kind
      and clash.whole == found.whole
      and clash.parts == found.parts
  }

  claim if result is none {
    every active: List<Id> {
      not (is_situation(all.contexts, active)
        and is_heard(all, found.whole, active)
        and every part in found.parts { is_heard(all, part, active) })
    }
  }

  if not is_example(all, kind, found) {
    panic("the search gave an example that doesn't read both ways")
  }

  wanted = [all.commands[found.whole.command].context]
    + found.parts.map(part => all.commands[part.command].context)
  situation = try contexts.situation_with(all.contexts, wanted)
  Clash { kind, whole: found.whole, parts: found.parts, situation, slip: found.slip }
}

fn is_example(all: Vocabulary, kind: Kind, found: Match) -> Bool {
  if not found.whole.is_valid(all) or found.parts.any(part => not part.is_valid(all)) {
    return false
  }

  said = found.whole.said()
  match (kind, found.parts[..]) {
    (:duplicate, [other]) => other.command != found.whole.command and said == other.said()
    (:chain, [first, second]) => said == "{first.said()} {second.said()}"
    (:sound_alike, [other]) => other.command != found.whole.command and said != other.said()
    else => false
  }
}

pub fn key_of(kind: Kind, whole: Reading, parts: [Reading]) -> Key {
  commands = [whole.command] + parts.map(part => part.command)
  Key { kind, commands: if kind == :chain { commands } else { commands.sorted() } }
}

pub spec fn Clash.involves(self, id: Id) -> Bool {
  @whole.command == id or any part in @parts { part.command == id }
}

pub fn Clash.key(self) -> Key {
  // It names every command in the clash, and no other.
  claim result.kind == @kind and every id: Id { result.commands.has(id) == @involves(id) }

  // It doesn't depend on the example, or on which of two commands was called the whole.
  claim result.commands
    == if @kind == :chain {
      [@whole.command, @parts[0].command, @parts[1].command]
    } else {
      [min(@whole.command, @parts[0].command), max(@whole.command, @parts[0].command)]
    }

  key_of(@kind, @whole, @parts)
}

pub fn Clash.readings(self) -> List<Reading> { [copy @whole] + @parts }
