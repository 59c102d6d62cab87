// Why the depth-first walk misses nothing. A plan is the rest of some wanted example. Whenever the
// walk leaves a partial example from which a plan could be carried out, it keeps one for the plan's
// next step.
part of example_search

// What each side has yet to say, and the entries that it has yet to take.
spec data Future {
  whole: [Text],
  rival: [Text],
  whole_entries: [Filling],
  rival_entries: [Filling],
}

spec fn Act.symbols(self) -> [Text] {
  if self is :says(symbol) { [symbol] } else { [] }
}

spec fn Act.entries(self) -> [Filling] {
  if self is :takes(entry) { [entry] } else { [] }
}

spec fn Future.behind(self, step: Step) -> Future {
  Future {
    whole: step.whole.symbols() + @whole,
    rival: step.rival.symbols() + @rival,
    whole_entries: step.whole.entries() + @whole_entries,
    rival_entries: step.rival.entries() + @rival_entries,
  }
}

// The two sides would end up with the same entries.
spec fn evens_out(lead: Lead?, future: Future) -> Bool {
  lead is some(it) and it.whole + future.whole_entries == it.rival + future.rival_entries
}

spec fn ExampleQuery.completes(self, progress: Progress, future: Future) -> Bool {
  @listed.get(progress.wording) is some(wording)
    and progress.whole <= wording.whole.size
    and progress.rival <= wording.rival.size
    and wording.whole[progress.whole..] == @words_in(future.whole)
    and wording.rival[progress.rival..] == @words_in(future.rival)
}

// Going on from here in this way would give an example of the sort that's wanted.
spec fn ExampleQuery.is_promising(self, partial: PartialExample, future: Future) -> Bool {
  (any progress in partial.reached.followed { @completes(progress, future) }) == @wants_listed
    and not evens_out(partial.lead, future)
}

// `later` is the route of the rival's second command, until it begins.
spec data Plan { position: Position, whole: Rest, rival: Rest, later: Rest }

spec fn nothing_left() -> Rest { Rest { moves: [], symbols: [] } }

spec fn ExampleQuery.plan_for(self, example: Match) -> Plan {
  Plan {
    position: walks.origin(may_slip: @is_by_ear()),
    whole: Rest.of(@whole, example.whole),
    rival: if example.parts.first() is some(first) {
      Rest.of(@rivals[0], first)
    } else {
      nothing_left()
    },
    later: if example.parts[..] is [_, second] and @rivals.size == 2 {
      Rest.of(@rivals[1], second)
    } else {
      nothing_left()
    },
  }
}

spec fn Plan.future(self) -> Future {
  Future {
    whole: @whole.symbols,
    rival: @rival.symbols + @later.symbols,
    whole_entries: entries_of(@whole.moves),
    rival_entries: entries_of(@rival.moves) + entries_of(@later.moves),
  }
}

spec fn Plan.size(self) -> Int {
  @whole.moves.size + @rival.moves.size + @later.moves.size + Int(@position.split is none)
}

spec fn ExampleQuery.rival_at(self, here: Position) -> Network {
  @rivals[if here.split is none { 0 } else { @rivals.size - 1 }]
}

// Its routes lead to the ends of the commands, and what they say meets.
spec fn ExampleQuery.can_follow(self, plan: Plan) -> Bool {
  here = plan.position
  rival = @commands[if here.split is none { 1 } else { @commands.size - 1 }]
  plan.whole.leads(@whole, here.whole, @commands[0])
    and plan.rival.leads(@rival_at(here), here.rival, rival)
    and meet(@heard(plan.future().whole), @heard(plan.future().rival), here.may_slip)
    and (here.split is not some(split) or ends(@rivals[0].states, split, @commands[1]))
    and if here.awaits_second(@rivals.size) {
      plan.later.leads(@rivals[1], Cursor { state: start }, @commands[2])
    } else {
      plan.later.moves.is_empty() and plan.later.symbols.is_empty()
    }
}

spec fn ExampleQuery.is_viable(self, partial: PartialExample, plan: Plan) -> Bool {
  partial.reached.position == plan.position
    and @can_follow(plan)
    and @is_promising(partial, plan.future())
}

spec fn ExampleQuery.is_done(self, plan: Plan) -> Bool {
  not plan.position.awaits_second(@rivals.size)
    and plan.whole.moves.is_empty()
    and plan.rival.moves.is_empty()
}

// Which sides make their next move, and whether that uses up the slip.
spec data Turn { whole: Bool = false, rival: Bool = false, slips: Bool = false }

spec fn ExampleQuery.goes_alone(self, rest: Rest) -> Bool {
  rest.is_silent() or (@is_by_ear() and rest.symbols.size > 0 and rest.symbols[0].starts_with(" "))
}

spec fn ExampleQuery.turn(self, plan: Plan) -> Turn {
  if @goes_alone(plan.whole) { return Turn { whole: true } }
  if @goes_alone(plan.rival) { return Turn { rival: true } }
  (a, b) = (@heard(plan.future().whole), @heard(plan.future().rival))
  if a == b or not sounds.slips_first(a, b) { return Turn { whole: true, rival: true } }
  Turn { whole: a.size >= b.size, rival: a.size <= b.size, slips: true }
}

spec fn ExampleQuery.splits(self, plan: Plan) -> Bool {
  plan.position.awaits_second(@rivals.size) and plan.rival.moves.is_empty()
}

spec fn first_act(rest: Rest) -> Act {
  if rest.is_silent() { return taking(rest.moves[0].entry()) }
  if rest.symbols.first() is some(symbol) and symbol.size <= Size.max_items() {
    :says(symbol)
  } else {
    :waits
  }
}

spec fn ExampleQuery.step(self, plan: Plan) -> Step {
  here = plan.position
  if @splits(plan) { return Step { to: here.after_first() } }
  turn = @turn(plan)
  Step {
    to: Position {
      whole: if turn.whole { plan.whole.cursor(@whole, here.whole) } else { here.whole },
      rival: if turn.rival { plan.rival.cursor(@rival_at(here), here.rival) } else { here.rival },
      split: here.split,
      may_slip: here.may_slip and not turn.slips,
    },
    whole: if turn.whole { first_act(plan.whole) } else { :waits },
    rival: if turn.rival { first_act(plan.rival) } else { :waits },
  }
}

spec fn ExampleQuery.next(self, plan: Plan) -> Plan {
  position = @step(plan).to
  if @splits(plan) {
    return Plan { ..plan, position, rival: plan.later, later: nothing_left() }
  }

  Plan {
    ..plan,
    position,
    whole: if @turn(plan).whole { plan.whole.next() } else { plan.whole },
    rival: if @turn(plan).rival { plan.rival.next() } else { plan.rival },
  }
}

spec fn ExampleQuery.has_steps(self, steps: [Step], here: Position) -> Bool {
  whole = @whole.states.get(here.whole.state) else return false
  rival = @rival_at(here).states.get(here.rival.state) else return false
  slipped = Position { ..here, may_slip: false }
  has_silent_steps(steps, here, @whole, @rival_at(here))
    and (not here.awaits_second(@rivals.size)
      or rival.endings.is_empty()
      or steps.has(Step { to: here.after_first() }))
    and has_shared_steps(steps, here, whole, rival)
    and (not @is_by_ear() or has_lone_steps(steps, here, whole, rival, :written))
    and (not here.may_slip or has_close_steps(steps, slipped, whole, rival))
    and (not here.may_slip or has_lone_steps(steps, slipped, whole, rival, :faint))
}

spec fn has_silent_steps(steps: [Step], here: Position, whole: Network, rival: Network) -> Bool {
  (every move: Move {
    if whole.after_silent(here.whole, move) is some(to) {
      steps.has(Step { to: Position { ..here, whole: to }, whole: taking(move.entry()) })
    }
  })
    and every move: Move {
      if rival.after_silent(here.rival, move) is some(to) {
        steps.has(Step { to: Position { ..here, rival: to }, rival: taking(move.entry()) })
      }
    }
}

spec fn has_shared_steps(steps: [Step], here: Position, whole: State, rival: State) -> Bool {
  every symbol, _ in whole.next { has_shared_step(steps, here, whole, rival, symbol) }
}

spec fn has_shared_step(
  steps: [Step],
  here: Position,
  whole: State,
  rival: State,
  symbol: Text,
) -> Bool {
  if whole.next.get(symbol) is some(next) and rival.next.get(symbol) is some(rival_next) {
    steps.has(Step { to: here.moved(next, rival_next), whole: :says(symbol), rival: :says(symbol) })
  }
}

spec fn has_lone_steps(
  steps: [Step],
  here: Position,
  whole: State,
  rival: State,
  kind: LoneSymbolKind,
) -> Bool {
  (every symbol, next in whole.next {
    if kind.has(symbol) {
      steps.has(Step { to: here.moved(next, here.rival.state), whole: :says(symbol) })
    }
  })
    and every symbol, next in rival.next {
      if kind.has(symbol) {
        steps.has(Step { to: here.moved(here.whole.state, next), rival: :says(symbol) })
      }
    }
}

spec fn has_close_steps(steps: [Step], here: Position, whole: State, rival: State) -> Bool {
  every sound, next in whole.next {
    every close in sounds.close_to(sound) {
      if rival.next.get(close) is some(rival_next) {
        steps.has(Step {
          to: here.moved(next, rival_next),
          whole: :says(sound),
          rival: :says(close),
        })
      }
    }
  }
}

proof fn takes_a_step(query: ExampleQuery, steps: [Step], plan: Plan) {
  require query.has_steps(steps, plan.position), query.can_follow(plan), not query.is_done(plan)
  claim steps.has(query.step(plan))

  plan_advances(query, plan)
}

proof fn acts_first(rest: Rest) {
  claim entries_of(rest.moves) == first_act(rest).entries() + entries_of(rest.next().moves)
}

proof fn is_heard_first(query: ExampleQuery, symbols: [Text]) {
  require symbols.size > 0

  spec is_passed = query.is_by_ear() and symbols[0].starts_with(" ")
  claim query.heard(symbols)
    == (if is_passed { [] } else { [symbols[0]] }) + query.heard(symbols[1..])
}

proof fn still_meets(query: ExampleQuery, plan: Plan) {
  require query.can_follow(plan), not query.is_done(plan)

  spec next = query.next(plan)
  claim meet(
    query.heard(next.future().whole),
    query.heard(next.future().rival),
    next.position.may_slip,
  )

  (ours, theirs) = (plan.future().whole, plan.future().rival)
  if query.splits(plan) { return }

  // Each side that speaks loses its first symbol, and so its first sound unless that's a word.
  if ours.size > 0 { is_heard_first(query, ours) }
  if theirs.size > 0 { is_heard_first(query, theirs) }
  turn = query.turn(plan)
  prove next.future().whole
    == if turn.whole and not plan.whole.is_silent() { ours[1..] } else { ours }
  prove next.future().rival
    == if turn.rival and not plan.rival.is_silent() { theirs[1..] } else { theirs }
}

proof fn plan_advances(query: ExampleQuery, plan: Plan) {
  require query.can_follow(plan), not query.is_done(plan)

  spec next = query.next(plan)
  claim query.can_follow(next)
  claim next.size() < plan.size()
  claim identical(plan.future(), next.future().behind(query.step(plan)))

  here = plan.position
  still_meets(query, plan)
  acts_first(plan.whole)
  acts_first(plan.rival)
  takes_a_move(plan.whole, query.whole, here.whole, query.commands[0])
  takes_a_move(
    plan.rival,
    query.rival_at(here),
    here.rival,
    query.commands[if here.split is none { 1 } else { query.commands.size - 1 }],
  )
}

spec fn Seen.has(self, partial: PartialExample) -> Bool {
  @leads.get(partial.reached) is some(leads) and leads.has(partial.lead)
}

// It was added, or else it was there already, or two others had reached as far.
spec fn was_added(was: Seen, now: Seen, partial: PartialExample, is_new: Bool) -> Bool {
  (every other: PartialExample {
    now.has(other) == (was.has(other) or (is_new and other == partial))
  })
    and (is_new
      or was.has(partial)
      or (was.leads.get(partial.reached) is some(leads) and leads.size >= 2))
}

spec fn ExampleQuery.is_served(self, seen: Seen, plan: Plan) -> Bool {
  any partial: PartialExample { seen.has(partial) and @is_viable(partial, plan) }
}

spec fn ExampleQuery.is_pending(
  self,
  seen: Seen,
  waiting: [(PartialExample, Size)],
  plan: Plan,
) -> Bool {
  @is_served(seen, plan) or any one in waiting { @is_viable(one.0, plan) }
}

proof fn keeps_enough(
  query: ExampleQuery,
  was: Seen,
  now: Seen,
  partial: PartialExample,
  is_new: Bool,
) {
  require was_added(was, now, partial, is_new)
  claim every plan: Plan {
    query.is_served(now, plan) == (query.is_served(was, plan) or query.is_viable(partial, plan))
  }

  claim if not is_new {
    every plan: Plan { query.is_served(now, plan) == query.is_served(was, plan) }
  }

  if was.leads.get(partial.reached) is some(leads) and leads.size >= 2 {
    (one, other) =
      (PartialExample { ..partial, lead: leads[0] }, PartialExample { ..partial, lead: leads[1] })
    prove every plan: Plan {
      if query.is_viable(partial, plan) { query.is_served(was, plan) }
    } by {
      one_lead_evens_out(one.lead, other.lead, plan.future())
    }
  }
}

proof fn one_lead_evens_out(a: Lead?, b: Lead?, future: Future) {
  claim if evens_out(a, future) and evens_out(b, future) { a == b }
}

proof fn none_is_served(query: ExampleQuery, seen: Seen, plan: Plan) {
  decreases plan.size()
  require every one: Plan {
    if query.is_served(seen, one) {
      not query.is_done(one) and query.is_served(seen, query.next(one))
    }
  }

  claim not query.is_served(seen, plan)

  // Its next step would be served too, and so on for ever, but a plan gets shorter at each.
  if query.is_served(seen, plan) {
    plan_advances(query, plan)
    none_is_served(query, seen, query.next(plan))
  }
}
