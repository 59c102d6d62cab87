// What the two walks share. Each follows networks in step, to find what can be said in two ways.
// One side reads an utterance as a whole command. The other, its rival, reads it as one command or
// as two in a row, and has a network for each.
//
// search.stet finds every clash, and example_search.stet finds one example of a given sort.
import ./contexts { Id }
import ./network { Cursor, Ending, Move, Network, ends, route, start }
import ./readings { Filling, Reading }
import ./sounds

part proofs/walks

// The same utterance, read as `whole` and as each of `parts` in turn.
pub data Match { whole: Reading, parts: List<Reading>, slip: Slip? = none }

pub spec fn Match.commands(self) -> [Id] { [@whole.command] + @parts.map(part => part.command) }

// The one sound in which the two sides differ. It's empty on a side that has no sound there.
pub data Slip { whole: Text, rival: Text }

// Where one command meets one other, either could be called the whole. This picks the older.
pub fn Match.older_first(take self) -> Match {
  if @parts.size != 1 or @whole.command < @parts[0].command { return self }
  slip = @slip.map(it => Slip { whole: it.rival, rival: it.whole })
  Match { whole: @parts[0], parts: [@whole], slip }
}

// Once the rival is in its second command, `split` is the state where its first ended.
pub data Position { whole: Cursor, rival: Cursor, split: Size? = none, may_slip: Bool }

pub fn origin(may_slip: Bool) -> Position {
  Position { whole: Cursor { state: start }, rival: Cursor { state: start }, may_slip }
}

pub fn Position.moved(self, whole: Size, rival: Size) -> Position {
  Position {
    ..self,
    whole: Cursor { ..@whole, state: whole },
    rival: Cursor { ..@rival, state: rival },
  }
}

pub fn Position.after_first(self) -> Position {
  Position { ..self, rival: Cursor { state: start }, split: @rival.state }
}

// `parts` is how many commands the rival has, here and below.
pub fn Position.awaits_second(self, parts: Size) -> Bool { parts == 2 and @split is none }

// Which of its commands the rival is in.
pub fn Position.current_part(self, parts: Size) -> Int {
  if @split is none { 0 } else { parts - 1 }
}

pub spec fn meet(a: [Text], b: [Text], may_slip: Bool) -> Bool {
  a == b or (may_slip and sounds.are_alike(a, b))
}

// The moves that take no speech: into a slot's list, or back out of it with an entry.
pub fn silent_moves(network: Network, cursor: Cursor) -> List<(Cursor, Filling?)> {
  claim every move: Move {
    if network.after_silent(cursor, move) is some(to) {
      any found in result { found.0 == to and found.1 == move.entry() }
    }
  }

  state = network.states[cursor.state]
  var moves = List<(Cursor, Filling?)>()
  for name, after in state.slots {
    moves.push((Cursor { state: network.list_starts[name], back: after }, none))
  }

  if cursor.back is some(back) {
    for entry in state.entries { moves.push((Cursor { state: back }, some(entry))) }
  }

  prove every name, after in state.slots {
    moves.has((Cursor { state: network.list_starts[name], back: after }, none))
  }

  prove every entry in state.entries {
    if cursor.back is some(back) { moves.has((Cursor { state: back }, some(entry))) }
  }

  moves
}

// What a step adds to the example: an entry that filled a slot on one side, or a misheard sound.
pub type Note = nothing | whole_entry(Filling) | rival_entry(Filling) | slip(Slip)

pub data Visit { position: Position, previous: Size, note: Note }

// Follows the visits back to the start, to learn which entries were said.
pub fn trace(visits: [Visit], last: Size, whole: Ending, parts: [Ending]) -> Match {
  claim result.commands() == [whole.command] + parts.map(part => part.command)

  var whole_entries = Deque<Text>(), rival_entries = Deque<Text>(), at = last
  var slip: Slip? = none
  while at > 0 {
    match visits[at].note {
      :whole_entry(taken) => whole_entries.push_front(taken.entry)
      :rival_entry(taken) => rival_entries.push_front(taken.entry)
      :slip(misheard) => slip = misheard
      :nothing => {}
    }

    at = visits[at].previous
  }

  Match {
    whole: read(whole, edit whole_entries),
    parts: parts.map(part => read(part, edit rival_entries)),
    slip,
  }
}

fn read(ending: Ending, edit entries: Deque<Text>) -> Reading {
  pieces = ending.form.map(token => match token {
    :word(word) => copy word
    :slot(_) => entries.pop_front() else panic("each slot on a path was left with an entry")
  })

  Reading { command: ending.command, form: ending.form, pieces }
}
