// Finds the clashes between networks, by a breadth-first walk. The nearest positions are visited
// first, so examples come out short.
import ./clash { Kind, can_meet }
import ./contexts { Id }
import ./network { Cursor, Ending, Move, Network, State, ends, start }
import ./proposals { Proposals }
import ./sounds
import ./vocabulary { Vocabulary }
import ./walks { Match, Note, Position, Rest, Slip, Visit, meet, origin, takes_a_move }

part proofs/search

type Walk {
  kind: Kind,
  whole: Frozen<Network>,
  rivals: List<Frozen<Network>>,
  visits: List<Visit>,
  seen: Set<Position> = Set(),
  current: Size = 0,
}
  claim @rivals.size == @kind.command_count() - 1
  claim every position in @seen { has_visit(@visits, position) }

// The networks have routes for these readings, which come to the same symbols, or nearly.
pub spec fn is_findable(
  whole: Network,
  rivals: [Frozen<Network>],
  may_slip: Bool,
  wanted: Match,
) -> Bool {
  said = whole.spelling.of(wanted.whole.pieces)
  whole.can_say(wanted.whole) and match (rivals, wanted.parts[..]) {
    ([rival], [other]) => other.command != wanted.whole.command
      and rival.can_say(other)
      and meet(said, rival.spelling.of(other.pieces), may_slip)
    ([early, late], [first, second]) => early.can_say(first)
      and late.can_say(second)
      and said == early.spelling.of(first.pieces) + late.spelling.of(second.pieces)
    else => false
  }
}

// Adds the clashes of this kind to `found`, until it's full. `rivals` has the network for each of
// the rival's commands. For a guess, the networks are of sounds, and the two sides may differ in
// one of them.
pub fn propose(
  all: Vocabulary,
  kind: Kind,
  whole: Frozen<Network>,
  rivals: [Frozen<Network>],
  edit found: Proposals,
) {
  require rivals.size == kind.command_count() - 1
  claim found.keep(old found)
  claim every wanted: Match {
    if is_findable(whole, rivals, kind.is_guess(), wanted) and can_meet(all, wanted.commands()) {
      found.has_or_is_full(kind, wanted.commands())
    }
  }

  position = origin(may_slip: kind.is_guess())
  var walk = Walk { kind, whole, rivals, visits: [Visit { position, previous: 0, note: :nothing }] }
  while walk.current < walk.visits.size {
    invariant found.keep(old found) and walk.kind == kind
    invariant every at in 0..walk.current {
      is_stepped(whole, rivals, walk.visits, walk.visits[at].position)
    }

    invariant every at in 0..walk.current {
      is_collected(all, kind, whole, rivals, found, walk.visits[at].position)
    }

    walk.collect(all, edit found)
    if found.is_full() { return }
    walk.step()
    walk.current += 1
  }

  // Every position that was visited has now been stepped from, and had its matches collected.
  prove is_finished(all, walk, found)
  prove every wanted: Match {
    if is_findable(whole, rivals, kind.is_guess(), wanted) and can_meet(all, wanted.commands()) {
      found.has_or_is_full(kind, wanted.commands())
    }
  } by {
    finds(Run { all, walk, found, commands: wanted.commands() }, position, wanted)
  }
}

fn Walk.step(edit self) {
  claim only_adds_visits(old self, self)
  claim old @visits.get(@current) is some(visit)
    and is_stepped(@whole, @rivals, @visits, visit.position)

  here = copy @visits[@current].position
  whole = copy @whole
  rival = copy @rivals[here.current_part(@rivals.size)]
  whole_state = whole.states[here.whole.state]
  rival_state = rival.states[here.rival.state]
  if @rivals.size == 1 and is_one_command(whole_state, rival_state) { return }

  @step_silently(here, whole, rival)
  if here.awaits_second(@rivals.size) and not rival_state.endings.is_empty() {
    @visit(here.after_first(), :nothing)
  }

  @step_together(here, whole_state, rival_state)
  if here.may_slip {
    @slip(Position { ..here, may_slip: false }, whole_state, rival_state)
  }
}

fn Walk.step_silently(edit self, here: Position, whole: Network, rival: Network) {
  claim only_adds_visits(old self, self) and has_silent_visits(@visits, here, whole, rival)

  for (cursor, entry) in walks.silent_moves(whole, here.whole) {
    @visit(Position { ..here, whole: cursor }, entry.map(it => Note.whole_entry(it)) else :nothing)
  }

  for (cursor, entry) in walks.silent_moves(rival, here.rival) {
    @visit(Position { ..here, rival: cursor }, entry.map(it => Note.rival_entry(it)) else :nothing)
  }
}

fn Walk.step_together(edit self, here: Position, whole: State, rival: State) {
  claim only_adds_visits(old self, self) and has_shared_visits(@visits, here, whole, rival)

  for symbol, next in whole.next {
    if rival.next.get(symbol) is some(rival_next) {
      // In a tree there's one way to take this step, so it needn't be looked up in `seen`.
      @push(here.moved(next, rival_next), :nothing)
    }
  }
}

// This walk only compares different commands, so it stops once one is alone on both sides.
fn is_one_command(whole: State, rival: State) -> Bool {
  whole.owner is :only(_) and whole.owner == rival.owner
}

// Takes a step in which one side has a sound that's close to the other's, or a faint one by itself.
fn Walk.slip(edit self, here: Position, whole: State, rival: State) {
  claim only_adds_visits(old self, self) and has_slip_visits(@visits, here, whole, rival)

  for sound, next in whole.next {
    for close in sounds.close_to(sound) {
      if rival.next.get(close) is some(rival_next) {
        @visit(here.moved(next, rival_next), :slip(Slip { whole: sound, rival: close }))
      }
    }

    if sounds.is_faint(sound) {
      @visit(here.moved(next, here.rival.state), :slip(Slip { whole: sound, rival: "" }))
    }
  }

  for sound, next in rival.next {
    if sounds.is_faint(sound) {
      @visit(here.moved(here.whole.state, next), :slip(Slip { whole: "", rival: sound }))
    }
  }
}

fn Walk.visit(edit self, position: Position, take note: Note) {
  claim only_adds_visits(old self, self) and has_visit(@visits, position)

  if @seen.add(position) { @visits.push(Visit { position, previous: @current, note }) }
}

fn Walk.push(edit self, position: Position, take note: Note) {
  claim only_adds_visits(old self, self) and has_visit(@visits, position)

  @visits.push(Visit { position, previous: @current, note })
}

// Proposes each way that both sides can end at the current position. Many applications may have the
// same phrase, so commands that can't meet are dropped here, before they're tried in every mix.
fn Walk.collect(self, all: Vocabulary, edit found: Proposals) {
  claim found.keep(old found)
  claim @visits.get(@current) is some(visit)
    and is_collected(all, @kind, @whole, @rivals, found, visit.position)

  here = @visits[@current].position
  wholes = @whole.states[here.whole.state].endings
  if here.awaits_second(@rivals.size) or wholes.is_empty() { return }
  lasts = @rivals[@rivals.size - 1].states[here.rival.state].endings
  if here.split is some(split) {
    @collect_chains(all, wholes, @rivals[0].states[split].endings, lasts, edit found)
  } else {
    @collect_pairs(all, wholes, lasts, edit found)
  }
}

fn Walk.collect_pairs(
  self,
  all: Vocabulary,
  wholes: [Ending],
  others: [Ending],
  edit found: Proposals,
) {
  require @kind != :chain
  claim found.keep(old found)
  claim are_pairs_settled(all, @kind, found, wholes, others)

  for whole in wholes {
    spec before = found
    for next, other in others {
      invariant found.keep(before) and are_pairs_settled(all, @kind, found, [whole], others[..next])

      if other.command == whole.command { continue }
      if not all.can_be_together([whole.command, other.command]) { continue }
      @offer(whole, [other], edit found)
      if found.is_full() { return }
    }
  }
}

fn Walk.collect_chains(
  self,
  all: Vocabulary,
  wholes: [Ending],
  firsts: [Ending],
  lasts: [Ending],
  edit found: Proposals,
) {
  require @kind == :chain
  claim found.keep(old found)
  claim are_chains_settled(all, found, wholes, firsts, lasts)

  if lasts.is_empty() { return }
  leaders = firsts.filter(it => not all.commands[it.command].phrase.anchors.at_end)
  followers = lasts.filter(it => not all.commands[it.command].phrase.anchors.at_start)
  for at, whole in wholes {
    invariant found.keep(old found)
    invariant are_chains_settled(all, found, wholes[..at], leaders, followers)

    spec before = found
    for next, last in followers {
      invariant found.keep(before)
      invariant are_chains_settled(all, found, [whole], leaders, followers[..next])

      if not all.can_be_together([whole.command, last.command]) { continue }
      spec earlier = found
      for done, first in leaders {
        invariant found.keep(earlier)
        invariant are_chains_settled(all, found, [whole], leaders[..done], [last])

        if not all.can_be_together([whole.command, first.command, last.command]) { continue }
        @offer(whole, [first, copy last], edit found)
        if found.is_full() { return }
      }
    }
  }
}

// The same commands can meet in many ways, so an example is only traced if it would be kept.
fn Walk.offer(self, whole: Ending, parts: [Ending], edit found: Proposals) {
  claim found.keep(old found)
  claim if parts.size == @rivals.size {
    found.has_or_is_full(@kind, [whole.command] + parts.map(part => part.command))
  }

  commands = [whole.command] + parts.map(part => part.command)
  has_slip = @kind.is_guess() and not @visits[@current].position.may_slip
  if found.want(@kind, commands, has_slip) {
    found.add(@kind, walks.trace(@visits, @current, whole, parts))
  }
}
