// Why the walk misses nothing. When it stops, it has taken every step from every position that it
// visited, so it has followed any two routes that say the same thing to their ends.
part of search

spec fn has_visit(visits: [Visit], position: Position) -> Bool {
  any visit in visits { visit.position == position }
}

spec fn only_adds_visits(was: Walk, now: Walk) -> Bool {
  now.kind == was.kind
    and identical(now.whole, was.whole)
    and identical(now.rivals, was.rivals)
    and now.current == was.current
    and now.visits.size >= was.visits.size
    and (every at, visit in was.visits { now.visits[at].position == visit.position })
    and every position: Position {
      if has_visit(was.visits, position) { has_visit(now.visits, position) }
    }
}

spec fn is_stepped(
  whole: Network,
  rivals: [Frozen<Network>],
  visits: [Visit],
  here: Position,
) -> Bool {
  rival = rivals.get(if here.split is none { 0 } else { rivals.size - 1 }) else return false
  whole_state = whole.states.get(here.whole.state) else return false
  rival_state = rival.states.get(here.rival.state) else return false
  if rivals.size == 1 and is_one_command(whole_state, rival_state) { return true }
  may_split = rivals.size == 2 and here.split is none and not rival_state.endings.is_empty()
  has_silent_visits(visits, here, whole, rival)
    and (not may_split or has_visit(visits, here.after_first()))
    and has_shared_visits(visits, here, whole_state, rival_state)
    and (not here.may_slip
      or has_slip_visits(visits, Position { ..here, may_slip: false }, whole_state, rival_state))
}

spec fn has_silent_visits(visits: [Visit], here: Position, whole: Network, rival: Network) -> Bool {
  (every move: Move {
    if whole.after_silent(here.whole, move) is some(to) {
      has_visit(visits, Position { ..here, whole: to })
    }
  })
    and every move: Move {
      if rival.after_silent(here.rival, move) is some(to) {
        has_visit(visits, Position { ..here, rival: to })
      }
    }
}

spec fn has_shared_visits(visits: [Visit], here: Position, whole: State, rival: State) -> Bool {
  every symbol, next in whole.next {
    if rival.next.get(symbol) is some(rival_next) {
      has_visit(visits, here.moved(next, rival_next))
    }
  }
}

spec fn has_slip_visits(visits: [Visit], here: Position, whole: State, rival: State) -> Bool {
  (every sound, next in whole.next {
    every close in sounds.close_to(sound) {
      if rival.next.get(close) is some(rival_next) {
        has_visit(visits, here.moved(next, rival_next))
      }
    }
  })
    and (every sound, next in whole.next {
      if sounds.is_faint(sound) { has_visit(visits, here.moved(next, here.rival.state)) }
    })
    and every sound, next in rival.next {
      if sounds.is_faint(sound) { has_visit(visits, here.moved(here.whole.state, next)) }
    }
}

// These commands are all that's needed for a match, if the first and the last end from here.
spec fn is_on_last(rivals: [Frozen<Network>], here: Position, commands: [Id]) -> Bool {
  match here.split {
    none => rivals.size == 1 and commands.size == 2 and commands[0] != commands[1]
    some(split) =>
      rivals.size == 2 and commands.size == 3 and ends(rivals[0].states, split, commands[1])
  }
}

spec fn is_settled(all: Vocabulary, kind: Kind, found: Proposals, commands: [Id]) -> Bool {
  if can_meet(all, commands) { found.has_or_is_full(kind, commands) }
}

spec fn are_pairs_settled(
  all: Vocabulary,
  kind: Kind,
  found: Proposals,
  wholes: [Ending],
  others: [Ending],
) -> Bool {
  every whole in wholes {
    every other in others {
      whole.command == other.command or is_settled(all, kind, found, [whole.command, other.command])
    }
  }
}

spec fn are_chains_settled(
  all: Vocabulary,
  found: Proposals,
  wholes: [Ending],
  firsts: [Ending],
  lasts: [Ending],
) -> Bool {
  every whole in wholes {
    every last in lasts {
      every first in firsts {
        is_settled(all, :chain, found, [whole.command, first.command, last.command])
      }
    }
  }
}

spec fn is_collected(
  all: Vocabulary,
  kind: Kind,
  whole: Network,
  rivals: [Frozen<Network>],
  found: Proposals,
  here: Position,
) -> Bool {
  every commands: List<Id> {
    if is_on_last(rivals, here, commands)
        and ends(whole.states, here.whole.state, commands[0])
        and ends(rivals[rivals.size - 1].states, here.rival.state, commands[commands.size - 1]) {
      is_settled(all, kind, found, commands)
    }
  }
}

spec fn is_finished(all: Vocabulary, walk: Walk, found: Proposals) -> Bool {
  every visit in walk.visits {
    is_stepped(walk.whole, walk.rivals, walk.visits, visit.position)
      and is_collected(all, walk.kind, walk.whole, walk.rivals, found, visit.position)
  }
}

// A walk that has finished, and some commands that it should have found.
spec data Run { all: Vocabulary, walk: Walk, found: Proposals, commands: List<Id> }

spec fn Run.has_reached(self, here: Position) -> Bool {
  is_finished(@all, @walk, @found) and can_meet(@all, @commands) and has_visit(@walk.visits, here)
}

proof fn finds(run: Run, here: Position, wanted: Match) {
  require run.has_reached(here), run.commands == wanted.commands(), here == origin(here.may_slip)
  require is_findable(run.walk.whole, run.walk.rivals, here.may_slip, wanted)
  claim run.found.has_or_is_full(run.walk.kind, run.commands)

  whole = Rest.of(run.walk.whole, wanted.whole)
  first = Rest.of(run.walk.rivals[0], wanted.parts[0])
  if run.walk.rivals.size == 1 {
    follows_last(run, here, whole, first)
  } else {
    follows_first(run, here, whole, first, Rest.of(run.walk.rivals[1], wanted.parts[1]))
  }
}

// The rival is in the first of its two commands.
proof fn follows_first(run: Run, here: Position, whole: Rest, first: Rest, second: Rest) {
  decreases whole.moves.size + first.moves.size
  require run.has_reached(here), run.walk.rivals.size == 2, run.commands.size == 3
  require here.split is none, whole.symbols == first.symbols + second.symbols
  require whole.leads(run.walk.whole, here.whole, run.commands[0])
  require first.leads(run.walk.rivals[0], here.rival, run.commands[1])
  require second.leads(run.walk.rivals[1], Cursor { state: start }, run.commands[2])
  claim run.found.has_or_is_full(run.walk.kind, run.commands)

  walk = run.walk
  ours = whole.cursor(walk.whole, here.whole)
  theirs = first.cursor(walk.rivals[0], here.rival)
  if first.moves.is_empty() {
    follows_last(run, here.after_first(), whole, second)
  } else if whole.is_silent() {
    follows_first(run, Position { ..here, whole: ours }, whole.next(), first, second)
  } else if first.is_silent() {
    follows_first(run, Position { ..here, rival: theirs }, whole, first.next(), second)
  } else {
    follows_first(run, here.moved(ours.state, theirs.state), whole.next(), first.next(), second)
  }
}

// The rival is in its last command, or its only one.
proof fn follows_last(run: Run, here: Position, whole: Rest, rival: Rest) {
  decreases whole.moves.size + rival.moves.size
  require run.has_reached(here), is_on_last(run.walk.rivals, here, run.commands)

  spec last = run.walk.rivals[run.walk.rivals.size - 1]

  require whole.leads(run.walk.whole, here.whole, run.commands[0])
  require rival.leads(last, here.rival, run.commands[run.commands.size - 1])
  require meet(whole.symbols, rival.symbols, here.may_slip)

  claim run.found.has_or_is_full(run.walk.kind, run.commands)

  walk = run.walk
  prove is_stepped(walk.whole, walk.rivals, walk.visits, here)
  takes_a_move(whole, walk.whole, here.whole, run.commands[0])
  takes_a_move(rival, last, here.rival, run.commands[run.commands.size - 1])
  ours = whole.cursor(walk.whole, here.whole)
  theirs = rival.cursor(last, here.rival)
  (a, b) = (whole.symbols, rival.symbols)
  slipped = Position { ..here, may_slip: false }
  if whole.is_silent() {
    follows_last(run, Position { ..here, whole: ours }, whole.next(), rival)
  } else if rival.is_silent() {
    follows_last(run, Position { ..here, rival: theirs }, whole, rival.next())
  } else if a.is_empty() and b.is_empty() {
    return
  } else if a == b or not sounds.slips_first(a, b) {
    follows_last(run, here.moved(ours.state, theirs.state), whole.next(), rival.next())
  } else if a.size == b.size {
    follows_last(run, slipped.moved(ours.state, theirs.state), whole.next(), rival.next())
  } else if a.size > b.size {
    follows_last(run, slipped.moved(ours.state, here.rival.state), whole.next(), rival)
  } else {
    follows_last(run, slipped.moved(here.whole.state, theirs.state), whole, rival.next())
  }
}
