// Finds one example of a clash among commands that are already known, by a depth-first walk.
//
// The main search forgets how it came to a position. This one remembers just enough to tell whether
// an example is of the sort that's wanted, so it never has to list the ways to say a command.
import ./contexts { Id }
import ./network { Cursor, Ending, Move, Network, Spelling, State, ends, entries_of, start }
import ./readings { Filling, taken }
import ./sounds
import ./walks { Match, Note, Position, Rest, Slip, Visit, meet, takes_a_move }

part proofs/example_search

// The words that each side says.
pub data Wording { whole: List<Text>, rival: List<Text> }

pub fn Wording.of(whole: Str, rival: Str) -> Wording {
  claim result.whole == whole.bytes.parts(' ') and result.rival == rival.bytes.parts(' ')

  Wording { whole: Spelling.words.symbols(whole), rival: Spelling.words.symbols(rival) }
}

// The sort of example that's wanted: the networks to walk in step, the command that each side has
// to end in, and what it has to have.
pub data ExampleQuery {
  whole: Frozen<Network>,
  rivals: List<Frozen<Network>>,
  commands: List<Id>,
  // Whether the two sides have to take different entries.
  wants_different: Bool,
  // An example has to have one of these wordings, or else none of them.
  listed: List<Wording> = [],
  wants_listed: Bool = false,
} where 1 <= rivals.size <= 2 and commands.size == rivals.size + 1

// The networks have routes for these readings, which meet, and are of the sort that's wanted.
pub spec fn ExampleQuery.wants(self, example: Match) -> Bool {
  if example.commands() != @commands { return false }
  (whole, first, last) = (example.whole, example.parts[0], example.parts[@rivals.size - 1])
  ours = @whole.spelling.of(whole.pieces)
  theirs = @rivals[0].spelling.of(first.pieces)
    + if @rivals.size == 2 { @rivals[1].spelling.of(last.pieces) } else { [] }
  @whole.can_say(whole)
    and @rivals[0].can_say(first)
    and @rivals[@rivals.size - 1].can_say(last)
    and meet(@heard(ours), @heard(theirs), @is_by_ear())
    and (any wording in @listed {
      wording.whole == @words_in(ours) and wording.rival == @words_in(theirs)
    }) == @wants_listed
    and (not @wants_different
      or (@rivals.size == 1 and taken(whole.form, whole.pieces) != taken(first.form, first.pieces)))
}

pub spec fn ExampleQuery.heard(self, symbols: [Text]) -> [Text] {
  if @is_by_ear() { sounds.audible(symbols) } else { symbols }
}

pub spec fn ExampleQuery.words_in(self, symbols: [Text]) -> [[u8]] {
  if @is_by_ear() { sounds.written(symbols) } else { symbols.map(it => it.bytes) }
}

// What one side does in a step.
type Act = waits | says(Text) | takes(Filling)

data Step { to: Position, whole: Act = :waits, rival: Act = :waits }

// The entries that one side has taken, and the other has yet to. In `go ({n} one | one {n})`, both
// sides can take the same entry at different words.
data Lead { whole: List<Filling> = [], rival: List<Filling> = [] }
  where whole.is_empty() or rival.is_empty()

// How many words of a listed wording each side has said.
data Progress { wording: Size, whole: Size = 0, rival: Size = 0 }

// A position, and the listed wordings that begin with what was said on the way to it.
data WordedPosition { position: Position, followed: List<Progress> }

// As much as matters of an example so far. `lead` is none once the two readings are sure to differ.
data PartialExample { reached: WordedPosition, lead: Lead? }

// Returns the first example of the sort that's wanted. It's the same one every time.
pub fn ExampleQuery.first(self) -> Match? {
  claim if result is some(found) { found.commands() == @commands }
  claim if result is none {
    every example: Match { not @wants(example) }
  }

  origin = @origin()
  var visits: List<Visit> = [
    Visit { position: origin.reached.position, previous: 0, note: :nothing },
  ]
  var waiting: List<(PartialExample, Size)> = [(origin, 0)]
  var seen = Seen {}
  while waiting.pop() is some((partial, at)) {
    invariant every example: Match {
      if @wants(example) { @is_pending(seen, waiting, @plan_for(example)) }
    }

    invariant every plan: Plan {
      if @is_served(seen, plan) {
        not @is_done(plan) and @is_pending(seen, waiting, @next(plan))
      }
    }

    if @wants_listed and partial.reached.followed.is_empty() { continue }
    spec before = seen
    is_new = seen.add(partial)
    proof keeps_enough(self, before, seen, partial, is_new)
    if not is_new { continue }
    if @example_at(partial) is some(endings) {
      return walks.trace(visits, at, endings[0], endings[1..])
    }

    spec earlier = waiting
    successors = @successors(partial)
    for index, (next, note) in reverse successors {
      invariant every one in earlier { waiting.has(one) }
      invariant every done in successors[index..] {
        any one in waiting { identical(one.0, done.0) }
      }

      waiting.push((next, visits.size))
      visits.push(Visit { position: next.reached.position, previous: at, note })
    }
  }

  prove every example: Match { not @wants(example) } by {
    none_is_served(self, seen, @plan_for(example))
  }

  none
}

// The form in which each command ends, if this is a whole example.
fn ExampleQuery.example_at(self, partial: PartialExample) -> List<Ending>? {
  claim if result is some(endings) { endings.map(it => it.command) == @commands }
  claim if result is none {
    every plan: Plan { not (@is_viable(partial, plan) and @is_done(plan)) }
  }

  if @accepts(partial) { @endings(partial.reached.position) } else { none }
}

fn ExampleQuery.successors(self, partial: PartialExample) -> List<(PartialExample, Note)> {
  claim every plan: Plan {
    if @is_viable(partial, plan) and not @is_done(plan) {
      any found in result { @is_viable(found.0, @next(plan)) }
    }
  }

  here = partial.reached.position
  steps = @steps(here)
  found = steps.map(step => (@after(partial, step), step.note(here)))
  prove every plan: Plan {
    if @is_viable(partial, plan) and not @is_done(plan) {
      any one in found { @is_viable(one.0, @next(plan)) }
    }
  } by {
    takes_a_step(self, steps, plan)
    plan_advances(self, plan)
    prove every at, step in steps {
      if step == @step(plan) { @is_viable(found[at].0, @next(plan)) }
    }
  }

  found
}

fn ExampleQuery.origin(self) -> PartialExample {
  claim every example: Match {
    if @wants(example) { @is_viable(result, @plan_for(example)) }
  } by {
    network.takes_its_entries(@whole.spelling, example.whole.form, example.whole.pieces)
    network.takes_its_entries(@rivals[0].spelling, example.parts[0].form, example.parts[0].pieces)
  }

  followed = List.filled_by(@listed.size, wording => Progress { wording })
  PartialExample {
    reached: WordedPosition { position: walks.origin(may_slip: @is_by_ear()), followed },
    lead: if @wants_different { Lead {} } else { none },
  }
}

// Whether an example that ended here would be of the sort that's wanted.
fn ExampleQuery.accepts(self, partial: PartialExample) -> Bool {
  is_listed = partial.reached.followed.any(
    it => it.whole == @listed[it.wording].whole.size and it.rival == @listed[it.wording].rival.size
  )
  is_listed == @wants_listed and not (partial.lead is some(lead) and lead.is_even())
}

fn ExampleQuery.steps(self, here: Position) -> List<Step> {
  claim @has_steps(result, here)

  rival = @rivals[here.current_part(@rivals.size)]
  whole_state = @whole.states[here.whole.state]
  rival_state = rival.states[here.rival.state]
  var steps = silent_steps(here, @whole, rival)
  if here.awaits_second(@rivals.size) and not rival_state.endings.is_empty() {
    steps.push(Step { to: here.after_first() })
  }

  steps.append(shared_steps(here, whole_state, rival_state))
  if @is_by_ear() {
    steps.append(lone_steps(here, whole_state, rival_state, :written))
  }

  if here.may_slip {
    slipped = Position { ..here, may_slip: false }
    steps.append(close_steps(slipped, whole_state, rival_state))
    steps.append(lone_steps(slipped, whole_state, rival_state, :faint))
  }

  steps
}

fn silent_steps(here: Position, whole: Network, rival: Network) -> List<Step> {
  claim has_silent_steps(result, here, whole, rival)

  var steps = List<Step>()
  for (cursor, entry) in walks.silent_moves(whole, here.whole) {
    steps.push(Step { to: Position { ..here, whole: cursor }, whole: taking(entry) })
  }

  for (cursor, entry) in walks.silent_moves(rival, here.rival) {
    steps.push(Step { to: Position { ..here, rival: cursor }, rival: taking(entry) })
  }

  steps
}

fn taking(entry: Filling?) -> Act {
  if entry is some(taken) { :takes(taken) } else { :waits }
}

// Each of a long list's entries can meet the start of another, so this goes through the shorter
// side.
fn shared_steps(here: Position, whole: State, rival: State) -> List<Step> {
  claim has_shared_steps(result, here, whole, rival)

  var steps = List<Step>()
  shorter = if whole.next.size <= rival.next.size { whole.next } else { rival.next }
  for symbol, _ in shorter {
    invariant every done, _ in shorter {
      _rest.has(done) or has_shared_step(steps, here, whole, rival, done)
    }

    if whole.next.get(symbol) is some(next) and rival.next.get(symbol) is some(rival_next) {
      steps.push(Step {
        to: here.moved(next, rival_next),
        whole: :says(symbol),
        rival: :says(symbol),
      })
    }
  }

  steps
}

// The kinds of symbol that one side can say without the other.
type LoneSymbolKind = written | faint

fn LoneSymbolKind.has(self, symbol: Str) -> Bool {
  if self == :written { sounds.is_written(symbol) } else { sounds.is_faint(symbol) }
}

fn lone_steps(here: Position, whole: State, rival: State, kind: LoneSymbolKind) -> List<Step> {
  claim has_lone_steps(result, here, whole, rival, kind)

  var steps = List<Step>()
  for symbol, next in whole.next {
    if kind.has(symbol) {
      steps.push(Step { to: here.moved(next, here.rival.state), whole: :says(symbol) })
    }
  }

  for symbol, next in rival.next {
    if kind.has(symbol) {
      steps.push(Step { to: here.moved(here.whole.state, next), rival: :says(symbol) })
    }
  }

  steps
}

fn close_steps(here: Position, whole: State, rival: State) -> List<Step> {
  claim has_close_steps(result, here, whole, rival)

  var steps = List<Step>()
  for sound, next in whole.next {
    for close in sounds.close_to(sound) {
      if rival.next.get(close) is some(rival_next) {
        steps.push(Step {
          to: here.moved(next, rival_next),
          whole: :says(sound),
          rival: :says(close),
        })
      }
    }
  }

  steps
}

fn Step.note(self, from: Position) -> Note {
  if @whole is :takes(entry) { return :whole_entry(entry) }
  if @rival is :takes(entry) { return :rival_entry(entry) }
  if @to.may_slip == from.may_slip { return :nothing }
  :slip(Slip { whole: @whole.symbol(), rival: @rival.symbol() })
}

fn Act.symbol(self) -> Text {
  if self is :says(symbol) { symbol } else { "" }
}

pub fn ExampleQuery.is_by_ear(self) -> Bool { @whole.spelling == :sounds_and_words }

// The form in which each command ends here, if they all do.
fn ExampleQuery.endings(self, here: Position) -> List<Ending>? {
  if here.awaits_second(@rivals.size) { return none }
  whole = try ending(@whole, here.whole.state, @commands[0])
  last = try ending(@rivals[@rivals.size - 1], here.rival.state, @commands[@commands.size - 1])
  if @rivals.size == 1 { return [whole, last] }
  [whole, try ending(@rivals[0], try here.split, @commands[1]), last]
}

fn ending(network: Network, state: Size, id: Id) -> Ending? {
  network.states[state].endings.first_where(it => it.command == id)
}

fn ExampleQuery.after(self, partial: PartialExample, step: Step) -> PartialExample {
  claim result.reached.position == step.to
  claim every future: Future {
    @is_promising(result, future) == @is_promising(partial, future.behind(step))
  }

  followed = partial.reached.followed.filter_map(it => @progress_after(it, step))
  PartialExample {
    reached: WordedPosition { position: step.to, followed },
    lead: if partial.lead is some(lead) { lead.after(step) } else { none },
  }
}

// It's none if the step strays from the wording.
fn ExampleQuery.progress_after(self, progress: Progress, step: Step) -> Progress? {
  claim every future: Future {
    (result is some(next) and @completes(next, future)) == @completes(progress, future.behind(step))
  }

  wording = @listed[progress.wording]
  Progress {
    ..progress,
    whole: try @count_after(wording.whole, progress.whole, step.whole),
    rival: try @count_after(wording.rival, progress.rival, step.rival),
  }
}

fn ExampleQuery.count_after(self, words: [Text], count: Size, act: Act) -> Size? {
  spec said = @words_in(act.symbols())
  claim result
    == if said is [word] {
      if words.get(count) is some(listed) and listed == word { some(count + 1) } else { none }
    } else {
      some(count)
    }

  :says(symbol) = act else return count
  word = if @is_by_ear() { symbol.strip_prefix(" ") else return count } else { symbol[..] }
  if words.get(count) is some(listed) and listed == word { count + 1 } else { none }
}

fn Lead.is_even(self) -> Bool { @whole.is_empty() and @rival.is_empty() }

fn Lead.after(self, step: Step) -> Lead? {
  claim every future: Future {
    evens_out(result, future) == evens_out(self, future.behind(step))
  }

  var whole = copy @whole, rival = copy @rival
  if step.whole is :takes(entry) { whole.push(entry) }
  if step.rival is :takes(entry) { rival.push(entry) }
  if whole.is_empty() or rival.is_empty() { return Lead { whole, rival } }
  if whole[0] == rival[0] { Lead { whole: whole[1..], rival: rival[1..] } } else { none }
}

// A worded position can be reached with very many leads, but two are enough: whatever is said from
// there on makes up for at most one of them.
type Seen { leads: Map<WordedPosition, List<Lead?>> = Map() }
  claim every _, leads in @leads { leads.size < 2 or leads[0] != leads[1] }

// Returns false if there's no need to go on from this one.
fn Seen.add(edit self, partial: PartialExample) -> Bool {
  claim was_added(old self, self, partial, result)

  edit leads = @leads.get_or_insert(partial.reached, [])
  if leads.size >= 2 or leads.has(partial.lead) { return false }
  leads.push(partial.lead)
  true
}
