// Finds one example of a clash among commands that are already known, by a depth-first walk.
//
// The main search forgets how it came to a position. This one remembers just enough to tell whether
// an example is of the sort that's wanted, so it never has to list the ways to say a command.
import ./clash { Clash, collide, is_real }
import ./contexts { Id }
import ./network { Ending, Network, Spelling, State }
import ./phrase { Form, Token }
import ./readings { Filling, Reading, are_different, is_reading }
import ./search { Match, Note, Position, Slip, Visit }
import ./sounds
import ./vocabulary { Vocabulary }

// These are two ways for the command to take the same words.
pub spec fn is_read_twice(all: Vocabulary, id: Id, a: Reading, b: Reading) -> Bool {
  a.command == id
    and b.command == id
    and is_reading(all, a)
    and is_reading(all, b)
    and a.words() == b.words()
    and are_different(a, b)
}

// Finds words that fill a command's slots in two ways. With `said`, no other words will do.
pub fn two_readings(all: Vocabulary, id: Id, said: Str? = none) -> Match? {
  claim if result is some(found) { found.commands() == [id, id] }
  claim if result is none {
    every a: Reading {
      every b: Reading {
        if is_read_twice(all, id, a, b) { said is some(words) and a.words() != words }
      }
    }
  }

  if is_read_one_way(all, all.commands[id].phrase.forms) { return none }
  own = Frozen.of(Network(all, [id], :words))
  var quest = Quest { whole: own, rivals: [own], commands: [id, id], lead: Lead {} }
  if said is some(words) {
    quest.listed = [Wording.of(:words, words, words)]
    quest.wants_listed = true
  }

  quest.first()
}

// Most commands plainly have one reading, which saves a walk through their lists. Each piece is one
// word, but for a slot at the end, and any two forms part at plain words or where one of them ends.
fn is_read_one_way(all: Vocabulary, forms: [Form]) -> Bool {
  forms.all(form => is_word_by_word(all, form))
    and forms.all(a => forms.all(b => not part_at_a_slot(a, b)))
}

fn is_word_by_word(all: Vocabulary, form: [Token]) -> Bool {
  every at, token in form {
    match token {
      :word(word) => not word.has(' ')
      :slot(name) =>
        at == form.size - 1 or all.lists[name].entries.all(it => not it.spoken.has(' '))
    }
  }
}

fn part_at_a_slot(a: [Token], b: [Token]) -> Bool {
  at = a.common_prefix(b).size
  at < a.size and at < b.size and (a[at] is :slot(_) or b[at] is :slot(_))
}

// Returns up to `limit` more examples of a clash, each in words of its own.
pub fn others(all: Vocabulary, known: Clash, limit: Size) -> List<Clash> {
  spelling: Spelling = if known.kind.is_guess() { :sounds_and_words } else { :words }
  commands = known.readings().map(reading => reading.command)
  networks = commands.map(id => Frozen.of(Network(all, [id], spelling)))
  var quest = Quest {
    whole: networks[0],
    rivals: networks[1..],
    commands,
    lead: if known.is_internal() { Lead {} } else { none },
  }

  var shown: List<Clash> = [known]
  while shown.size <= limit {
    quest.listed = shown.map(it => Wording.of(spelling, it.whole.said(), it.rival_said()))
    example = quest.first() else break
    found = clash.confirm(all, known.kind, example) else panic("its commands can be together")
    if shown.any(it => it.is_worded_like(found)) { panic("the search gave an example again") }
    shown.push(found)
  }

  shown[1..]
}

// The symbols that each side says.
data Wording { whole: List<Text>, rival: List<Text> }

fn Wording.of(spelling: Spelling, whole: Str, rival: Str) -> Wording {
  Wording { whole: spelling.symbols(whole), rival: spelling.symbols(rival) }
}

data Quest {
  whole: Frozen<Network>,
  rivals: List<Frozen<Network>>,
  commands: List<Id>,
  // It's even if the two sides have to take different entries, and otherwise none.
  lead: Lead?,
  // An example has to have one of these wordings, or else none of them.
  listed: List<Wording> = [],
  wants_listed: Bool = false,
}

// `whole` and `rival` are the symbols that it says, if any.
data Step { to: Position, note: Note = :nothing, whole: Text? = none, rival: Text? = none }

// The entries that one side has taken, and the other has yet to. In `go ({n} one | one {n})`, both
// sides can take the same entry at different words.
data Lead { whole: List<Filling> = [], rival: List<Filling> = [] }
  where whole.is_empty() or rival.is_empty()

// How many symbols of a listed wording each side has said.
data Progress { wording: Size, whole: Size = 0, rival: Size = 0 }

// `followed` has the listed wordings that begin with what's been said so far.
data Spot { position: Position, followed: List<Progress> }

// `lead` is none once the two readings are sure to differ.
data Trail { spot: Spot, lead: Lead? }

fn Quest.first(self) -> Match? {
  origin = search.origin(may_slip: @is_by_ear())
  var visits: List<Visit> = [Visit { position: origin, previous: 0, note: :nothing }]
  followed = List.filled_by(@listed.size, wording => Progress { wording })
  var waiting: List<(Trail, Size)> = [
    (Trail { spot: Spot { position: origin, followed }, lead: @lead }, 0),
  ]
  var seen = Seen {}
  while waiting.pop() is some((trail, at)) {
    if @wants_listed and trail.spot.followed.is_empty() { continue }
    if not seen.add(trail) { continue }
    if @accepts(trail) and @endings(trail.spot.position) is some(endings) {
      return search.trace(visits, at, endings[0], endings[1..])
    }

    for step in reverse @steps(trail.spot.position) {
      waiting.push((@after(trail, step), visits.size))
      visits.push(Visit { position: step.to, previous: at, note: step.note })
    }
  }

  none
}

// Whether an example that ended here would be of the sort that's wanted.
fn Quest.accepts(self, trail: Trail) -> Bool {
  is_listed = trail.spot.followed.any(
    it => it.whole == @listed[it.wording].whole.size and it.rival == @listed[it.wording].rival.size
  )
  is_listed == @wants_listed and not (trail.lead is some(lead) and lead.is_even())
}

fn Quest.steps(self, here: Position) -> List<Step> {
  rival = @rivals[if here.split is none { 0 } else { @rivals.size - 1 }]
  whole_state = @whole.states[here.whole.state]
  rival_state = rival.states[here.rival.state]
  var steps = silent_steps(here, @whole, rival)
  if @awaits_second(here) and not rival_state.endings.is_empty() {
    steps.push(Step { to: here.after_first() })
  }

  steps.append(shared_steps(here, whole_state, rival_state))
  if @is_by_ear() { steps.append(written_steps(here, whole_state, rival_state)) }
  if here.may_slip {
    steps.append(slips(Position { ..here, may_slip: false }, whole_state, rival_state))
  }

  steps
}

fn silent_steps(here: Position, whole: Network, rival: Network) -> List<Step> {
  var steps = List<Step>()
  for (place, entry) in search.silent_moves(whole, here.whole) {
    note = entry.map(it => Note.whole_entry(it)) else :nothing
    steps.push(Step { to: Position { ..here, whole: place }, note })
  }

  for (place, entry) in search.silent_moves(rival, here.rival) {
    note = entry.map(it => Note.rival_entry(it)) else :nothing
    steps.push(Step { to: Position { ..here, rival: place }, note })
  }

  steps
}

// Each of a long list's entries can meet the start of another, so this goes through the shorter
// side.
fn shared_steps(here: Position, whole: State, rival: State) -> List<Step> {
  var steps = List<Step>()
  for symbol, _ in if whole.next.size <= rival.next.size { whole.next } else { rival.next } {
    if whole.next.get(symbol) is some(next) and rival.next.get(symbol) is some(rival_next) {
      steps.push(Step { to: here.moved(next, rival_next), whole: symbol, rival: symbol })
    }
  }

  steps
}

// How a word is written can't be heard, so each side passes that by itself.
fn written_steps(here: Position, whole: State, rival: State) -> List<Step> {
  var steps = List<Step>()
  for symbol, next in whole.next {
    if sounds.is_written(symbol) {
      steps.push(Step { to: here.moved(next, here.rival.state), whole: symbol })
    }
  }

  for symbol, next in rival.next {
    if sounds.is_written(symbol) {
      steps.push(Step { to: here.moved(here.whole.state, next), rival: symbol })
    }
  }

  steps
}

fn slips(here: Position, whole: State, rival: State) -> List<Step> {
  var steps = List<Step>()
  for sound, next in whole.next {
    for close in sounds.close_to(sound) {
      if rival.next.get(close) is some(rival_next) {
        steps.push(slip(here.moved(next, rival_next), sound, close))
      }
    }

    if sounds.is_faint(sound) {
      steps.push(slip(here.moved(next, here.rival.state), sound, none))
    }
  }

  for sound, next in rival.next {
    if sounds.is_faint(sound) {
      steps.push(slip(here.moved(here.whole.state, next), none, sound))
    }
  }

  steps
}

fn slip(to: Position, whole: Text?, rival: Text?) -> Step {
  Step { to, note: :slip(Slip { whole: whole else "", rival: rival else "" }), whole, rival }
}

fn Quest.is_by_ear(self) -> Bool { @whole.spelling == :sounds_and_words }

fn Quest.awaits_second(self, here: Position) -> Bool { @rivals.size == 2 and here.split is none }

// The form in which each command ends here, if they all do.
fn Quest.endings(self, here: Position) -> List<Ending>? {
  if @awaits_second(here) { return none }
  whole = try ending(@whole, here.whole.state, @commands[0])
  last = try ending(@rivals[@rivals.size - 1], here.rival.state, @commands[@commands.size - 1])
  split = here.split else return [whole, last]
  [whole, try ending(@rivals[0], split, @commands[1]), last]
}

fn ending(network: Network, state: Size, id: Id) -> Ending? {
  network.states[state].endings.first_where(it => it.command == id)
}

fn Quest.after(self, trail: Trail, step: Step) -> Trail {
  followed = trail.spot.followed.filter_map(it => it.after(@listed[it.wording], step))
  Trail {
    spot: Spot { position: step.to, followed },
    lead: if trail.lead is some(lead) { lead.after(step.note) } else { none },
  }
}

// It's none if the step strays from the wording.
fn Progress.after(self, wording: Wording, step: Step) -> Progress? {
  Progress {
    ..self,
    whole: try count_after(wording.whole, @whole, step.whole),
    rival: try count_after(wording.rival, @rival, step.rival),
  }
}

fn count_after(symbols: [Text], count: Size, said: Text?) -> Size? {
  symbol = said else return count
  if symbols.get(count) == symbol { count + 1 } else { none }
}

fn Lead.is_even(self) -> Bool { @whole.is_empty() and @rival.is_empty() }

fn Lead.after(self, note: Note) -> Lead? {
  (whole, rival) = match note {
    :whole_entry(entry) => (@whole + [entry], copy @rival)
    :rival_entry(entry) => (copy @whole, @rival + [entry])
    else => return self
  }

  if whole.is_empty() or rival.is_empty() { return Lead { whole, rival } }
  if whole[0] == rival[0] { Lead { whole: whole[1..], rival: rival[1..] } } else { none }
}

// A spot can be reached with very many leads, but two are enough: whatever is said from there
// on makes up for at most one of them.
type Seen { leads: Map<Spot, List<Lead?>> = Map() }

// Returns false if there's no need to follow this trail.
fn Seen.add(edit self, trail: Trail) -> Bool {
  edit leads = @leads.get_or_insert(trail.spot, [])
  if leads.size >= 2 or leads.has(trail.lead) { return false }
  leads.push(trail.lead)
  true
}
