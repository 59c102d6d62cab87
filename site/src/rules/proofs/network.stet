// Why a network has a path for everything that was added to it: nothing added later breaks one.
part of network

// A step may only lead to a state that's open to its owner, since the search prunes by that.
spec fn is_open(states: [State], at: Size, owner: Owner) -> Bool {
  states.get(at) is some(state) and (state.owner == :several or state.owner == owner)
}

spec fn admitted(states: [State], next: Later?, owner: Owner) -> Size? {
  to = try next
  if is_open(states, to, owner) { some(to) } else { none }
}

spec fn after_symbol(states: [State], from: Size, symbol: Str, owner: Owner) -> Size? {
  admitted(states, (try states.get(from)).next.get(symbol), owner)
}

spec fn after_slot(states: [State], from: Size, name: Str, owner: Owner) -> Size? {
  admitted(states, (try states.get(from)).slots.get(name), owner)
}

spec fn follow(states: [State], from: Size, symbols: [Text], owner: Owner) -> Size? {
  claim if result is some(to) { to == from or is_open(states, to, owner) }

  last = symbols.last() else return from
  after_symbol(states, try follow(states, from, symbols[..symbols.size - 1], owner), last, owner)
}

spec fn follow_form(spelling: Spelling, states: [State], form: [Token], id: Id) -> Size? {
  claim if result is some(to) { to == start or is_open(states, to, :only(id)) }

  last = form.last() else return start
  at = try follow_form(spelling, states, form[..form.size - 1], id)
  match last {
    :word(word) => follow(states, at, spelling.symbols(word), :only(id))
    :slot(name) => after_slot(states, at, name, :only(id))
  }
}

// This is what `symbols` claims, which a proof only knows of a call that has really been made.
pub spec fn is_spelled(spelling: Spelling, said: Str) -> Bool {
  (spelling != :words or spelling.symbols(said) == said.bytes.parts(' '))
    and (spelling != :sounds_and_words or sounds.is_transcript(spelling.symbols(said), said))
}

spec fn are_spelled(spelling: Spelling, form: [Token]) -> Bool {
  every token in form {
    if token is :word(word) { is_spelled(spelling, word) }
  }
}

spec fn has_form(spelling: Spelling, states: [State], id: Id, form: [Token]) -> Bool {
  follow_form(spelling, states, form, id) is some(last)
    and ends(states, last, id)
    and are_spelled(spelling, form)
}

pub spec fn ends(states: [State], at: Size, id: Id) -> Bool {
  states.get(at) is some(state) and any ending in state.endings { ending.command == id }
}

spec fn has_entry(
  spelling: Spelling,
  states: [State],
  first: Size,
  list: Str,
  spoken: Str,
) -> Bool {
  follow(states, first, spelling.symbols(spoken), :several) is some(last)
    and states.get(last) is some(state)
    and state.entries.has(Filling { list, entry: spoken })
    and is_spelled(spelling, spoken)
}

// The start and each list's tree are open to every command, and a tree has all of its entries.
spec fn has_roots(network: Network, lists: Map<Text, WordList>) -> Bool {
  is_open(network.states, start, :several) and every name, first in network.list_starts {
    lists.get(name) is some(list)
      and is_open(network.states, first, :several)
      and every entry in list.entries {
        has_entry(network.spelling, network.states, first, name, entry.spoken)
      }
  }
}

spec fn grows(was: [State], now: [State]) -> Bool {
  was.size <= now.size and every at, state in was { keeps(state, now[at]) }
}

spec fn keeps(was: State, now: State) -> Bool {
  (now.owner == was.owner or now.owner == :several)
    and (every symbol, next in was.next { now.next.get(symbol) == next })
    and (every name, next in was.slots { now.slots.get(name) == next })
    and (every ending in was.endings { now.endings.has(ending) })
    and every filling in was.entries { now.entries.has(filling) }
}

spec fn extends(was: Network, now: Network) -> Bool {
  now.spelling == was.spelling
    and grows(was.states, now.states)
    and every name, _ in was.list_starts { now.list_starts.has(name) }
}

proof fn keeps_path(was: [State], now: [State], from: Size, symbols: [Text], owner: Owner) {
  require grows(was, now)

  about grows(was, now), follow(was, from, symbols, owner)
  claim if follow(was, from, symbols, owner) is some(to) { follow(now, from, symbols, owner) == to }

  if symbols.size > 0 {
    keeps_path(was, now, from, symbols[..symbols.size - 1], owner)
  }
}

proof fn keeps_form(spelling: Spelling, was: [State], now: [State], form: [Token], id: Id) {
  require grows(was, now)

  about grows(was, now), follow_form(spelling, was, form, id)
  claim if follow_form(spelling, was, form, id) is some(to) {
    follow_form(spelling, now, form, id) == to
  }

  if form.size > 0 { keeps_form(spelling, was, now, form[..form.size - 1], id) }
}

proof fn keeps_roots(was: Network, now: Network, lists: Map<Text, WordList>) {
  require extends(was, now), identical(was.list_starts, now.list_starts), has_roots(was, lists)
  claim has_roots(now, lists)
}

proof fn still_knows(was: Network, now: Network, all: Vocabulary, id: Id) {
  require extends(was, now), was.knows(all, id), has_roots(now, all.lists)
  claim now.knows(all, id)
}
