// Finds one example of a clash among commands that are already known, by a depth-first walk.
//
// The main search forgets how it came to a position. This one remembers just enough to tell whether
// an example is of the sort that's wanted, so it never has to list the ways to say a command.
import ./contexts { Id }
import ./network { Ending, Network, Spelling, State }
import ./readings { Filling }
import ./search { Match, Note, Position, Slip, Visit }
import ./sounds

// The symbols that each side says.
pub data Wording { whole: List<Text>, rival: List<Text> }

pub fn Wording.of(spelling: Spelling, whole: Str, rival: Str) -> Wording {
  Wording { whole: spelling.symbols(whole), rival: spelling.symbols(rival) }
}

pub data Quest {
  whole: Frozen<Network>,
  rivals: List<Frozen<Network>>,
  commands: List<Id>,
  // Whether the two sides have to take different entries.
  wants_different: Bool,
  // An example has to have one of these wordings, or else none of them.
  listed: List<Wording> = [],
  wants_listed: Bool = false,
}
  where 1 <= rivals.size <= 2 and commands.size == rivals.size + 1

// What one side does in a step.
type Act = waits | says(Text) | takes(Filling)

data Step { to: Position, whole: Act = :waits, rival: Act = :waits }

// The entries that one side has taken, and the other has yet to. In `go ({n} one | one {n})`, both
// sides can take the same entry at different words.
data Lead { whole: List<Filling> = [], rival: List<Filling> = [] }
  where whole.is_empty() or rival.is_empty()

// How many symbols of a listed wording each side has said.
data Progress { wording: Size, whole: Size = 0, rival: Size = 0 }

// `followed` has the listed wordings that begin with what's been said so far.
data Spot { position: Position, followed: List<Progress> }

// `lead` is none once the two readings are sure to differ.
data Trail { spot: Spot, lead: Lead? }

pub fn Quest.first(self) -> Match? {
  origin = @origin()
  var visits: List<Visit> = [Visit { position: origin.spot.position, previous: 0, note: :nothing }]
  var waiting: List<(Trail, Size)> = [(origin, 0)]
  var seen = Seen {}
  while waiting.pop() is some((trail, at)) {
    here = trail.spot.position
    if @wants_listed and trail.spot.followed.is_empty() { continue }
    if not seen.add(trail) { continue }
    if @accepts(trail) and @endings(here) is some(endings) {
      return search.trace(visits, at, endings[0], endings[1..])
    }

    for step in reverse @steps(here) {
      waiting.push((@after(trail, step), visits.size))
      visits.push(Visit { position: step.to, previous: at, note: step.note(here) })
    }
  }

  none
}

fn Quest.origin(self) -> Trail {
  followed = List.filled_by(@listed.size, wording => Progress { wording })
  Trail {
    spot: Spot { position: search.origin(may_slip: @is_by_ear()), followed },
    lead: if @wants_different { Lead {} } else { none },
  }
}

// Whether an example that ended here would be of the sort that's wanted.
fn Quest.accepts(self, trail: Trail) -> Bool {
  is_listed = trail.spot.followed.any(
    it => it.whole == @listed[it.wording].whole.size and it.rival == @listed[it.wording].rival.size
  )
  is_listed == @wants_listed and not (trail.lead is some(lead) and lead.is_even())
}

fn Quest.steps(self, here: Position) -> List<Step> {
  rival = @rivals[if here.split is none { 0 } else { @rivals.size - 1 }]
  whole_state = @whole.states[here.whole.state]
  rival_state = rival.states[here.rival.state]
  var steps = silent_steps(here, @whole, rival)
  if @awaits_second(here) and not rival_state.endings.is_empty() {
    steps.push(Step { to: here.after_first() })
  }

  steps.append(shared_steps(here, whole_state, rival_state))
  if @is_by_ear() { steps.append(lone_steps(here, whole_state, rival_state, sounds.is_written)) }
  if here.may_slip {
    slipped = Position { ..here, may_slip: false }
    steps.append(close_steps(slipped, whole_state, rival_state))
    steps.append(lone_steps(slipped, whole_state, rival_state, sounds.is_faint))
  }

  steps
}

fn silent_steps(here: Position, whole: Network, rival: Network) -> List<Step> {
  var steps = List<Step>()
  for (place, entry) in search.silent_moves(whole, here.whole) {
    steps.push(Step { to: Position { ..here, whole: place }, whole: taking(entry) })
  }

  for (place, entry) in search.silent_moves(rival, here.rival) {
    steps.push(Step { to: Position { ..here, rival: place }, rival: taking(entry) })
  }

  steps
}

fn taking(entry: Filling?) -> Act { if entry is some(taken) { :takes(taken) } else { :waits } }

// Each of a long list's entries can meet the start of another, so this goes through the shorter
// side.
fn shared_steps(here: Position, whole: State, rival: State) -> List<Step> {
  var steps = List<Step>()
  for symbol, _ in if whole.next.size <= rival.next.size { whole.next } else { rival.next } {
    if whole.next.get(symbol) is some(next) and rival.next.get(symbol) is some(rival_next) {
      steps.push(Step { to: here.moved(next, rival_next), whole: :says(symbol), rival: :says(symbol) })
    }
  }

  steps
}

// The steps in which one side says a symbol that the other can do without.
fn lone_steps(here: Position, whole: State, rival: State, may_pass: pure fn(Str) -> Bool) -> List<Step> {
  var steps = List<Step>()
  for symbol, next in whole.next {
    if may_pass(symbol) {
      steps.push(Step { to: here.moved(next, here.rival.state), whole: :says(symbol) })
    }
  }

  for symbol, next in rival.next {
    if may_pass(symbol) {
      steps.push(Step { to: here.moved(here.whole.state, next), rival: :says(symbol) })
    }
  }

  steps
}

fn close_steps(here: Position, whole: State, rival: State) -> List<Step> {
  var steps = List<Step>()
  for sound, next in whole.next {
    for close in sounds.close_to(sound) {
      if rival.next.get(close) is some(rival_next) {
        steps.push(Step { to: here.moved(next, rival_next), whole: :says(sound), rival: :says(close) })
      }
    }
  }

  steps
}

fn Step.note(self, from: Position) -> Note {
  if @whole is :takes(entry) { return :whole_entry(entry) }
  if @rival is :takes(entry) { return :rival_entry(entry) }
  if @to.may_slip == from.may_slip { return :nothing }
  :slip(Slip { whole: @whole.symbol(), rival: @rival.symbol() })
}

fn Act.symbol(self) -> Text { if self is :says(symbol) { symbol } else { "" } }

fn Quest.is_by_ear(self) -> Bool { @whole.spelling == :sounds_and_words }

fn Quest.awaits_second(self, here: Position) -> Bool { @rivals.size == 2 and here.split is none }

// The form in which each command ends here, if they all do.
fn Quest.endings(self, here: Position) -> List<Ending>? {
  if @awaits_second(here) { return none }
  whole = try ending(@whole, here.whole.state, @commands[0])
  last = try ending(@rivals[@rivals.size - 1], here.rival.state, @commands[@commands.size - 1])
  split = here.split else return [whole, last]
  [whole, try ending(@rivals[0], split, @commands[1]), last]
}

fn ending(network: Network, state: Size, id: Id) -> Ending? {
  network.states[state].endings.first_where(it => it.command == id)
}

fn Quest.after(self, trail: Trail, step: Step) -> Trail {
  followed = trail.spot.followed.filter_map(it => it.after(@listed[it.wording], step))
  Trail {
    spot: Spot { position: step.to, followed },
    lead: if trail.lead is some(lead) { lead.after(step) } else { none },
  }
}

// It's none if the step strays from the wording.
fn Progress.after(self, wording: Wording, step: Step) -> Progress? {
  Progress {
    ..self,
    whole: try count_after(wording.whole, @whole, step.whole),
    rival: try count_after(wording.rival, @rival, step.rival),
  }
}

fn count_after(symbols: [Text], count: Size, act: Act) -> Size? {
  :says(symbol) = act else return count
  if symbols.get(count) == symbol { count + 1 } else { none }
}

fn Lead.is_even(self) -> Bool { @whole.is_empty() and @rival.is_empty() }

fn Lead.after(self, step: Step) -> Lead? {
  var whole = copy @whole, rival = copy @rival
  if step.whole is :takes(entry) { whole.push(entry) }
  if step.rival is :takes(entry) { rival.push(entry) }
  if whole.is_empty() or rival.is_empty() { return Lead { whole, rival } }
  if whole[0] == rival[0] { Lead { whole: whole[1..], rival: rival[1..] } } else { none }
}

// A spot can be reached with very many leads, but two are enough: whatever is said from there
// on makes up for at most one of them.
type Seen { leads: Map<Spot, List<Lead?>> = Map() }

// Returns false if there's no need to follow this trail.
fn Seen.add(edit self, trail: Trail) -> Bool {
  edit leads = @leads.get_or_insert(trail.spot, [])
  if leads.size >= 2 or leads.has(trail.lead) { return false }
  leads.push(trail.lead)
  true
}
