// Why each way to say a command has a route through a network that knows it.
part of network

// A move says the next symbol, goes into a slot's list, or comes back with an entry.
pub spec type Move = speak | enter(list: Text) | leave(Filling)

pub spec fn Move.entry(self) -> Filling? {
  if self is :leave(filling) { some(filling) } else { none }
}

pub spec fn Network.after_silent(self, from: Cursor, move: Move) -> Cursor? {
  state = try @states.get(from.state)
  match move {
    :enter(name) =>
      some(Cursor { state: try @list_starts.get(name), back: Size(try state.slots.get(name)) })
    :leave(filling) if state.entries.has(filling) => some(Cursor { state: try from.back })
    else => none
  }
}

pub spec fn Network.after_spoken(self, from: Cursor, symbol: Str) -> Cursor? {
  Cursor { ..from, state: try (try @states.get(from.state)).next.get(symbol) }
}

// Making these moves says just these symbols, and ends the command. No state on the way belongs to
// another command alone.
pub spec fn Network.leads(self, from: Cursor, moves: [Move], symbols: [Text], id: Id) -> Bool {
  decreases moves.size

  if not is_open(@states, from.state, :only(id)) { return false }
  move = moves.first() else return symbols.is_empty() and ends(@states, from.state, id)
  if move is not :speak {
    return @after_silent(from, move) is some(to) and @leads(to, moves[1..], symbols, id)
  }

  symbol = symbols.first() else return false
  @after_spoken(from, symbol) is some(to) and @leads(to, moves[1..], symbols[1..], id)
}

spec fn speaking(symbols: [Text]) -> [Move] { symbols.map(_ => Move.speak) }

spec fn moves_for(spelling: Spelling, token: Token, piece: Str) -> [Move] {
  spoken = speaking(spelling.symbols(piece))
  :slot(list) = token else return spoken
  [Move.enter(list)] + spoken + [Move.leave(Filling { list, entry: piece })]
}

pub spec fn route(spelling: Spelling, form: [Token], pieces: [Text]) -> [Move] {
  decreases form.size

  (some(token), some(piece)) = (form.last(), pieces.last()) else return []
  route(spelling, form[..form.size - 1], pieces[..pieces.size - 1])
    + moves_for(spelling, token, piece)
}

pub spec fn entries_of(moves: [Move]) -> [Filling] {
  moves.flat_map(move => if move is :leave(filling) { [filling] } else { [] })
}

pub proof fn takes_its_entries(spelling: Spelling, form: [Token], pieces: [Text]) {
  decreases form.size
  claim entries_of(route(spelling, form, pieces)) == taken(form, pieces)

  if form.size > 0 and pieces.size > 0 {
    takes_its_entries(spelling, form[..form.size - 1], pieces[..pieces.size - 1])
  }
}

pub spec fn Network.can_say(self, reading: Reading) -> Bool {
  moves = route(@spelling, reading.form, reading.pieces)
  @leads(Cursor { state: start }, moves, @spelling.of(reading.pieces), reading.command)
}

pub proof fn says_what_it_knows(network: Network, all: Vocabulary, reading: Reading) {
  require network.knows(all, reading.command), is_reading(all, reading)
  claim network.can_say(reading)
  claim every piece in reading.pieces { is_spelled(network.spelling, piece) }

  prove has_form(network.spelling, network.states, reading.command, reading.form)

  form_leads(network, reading.form, reading.pieces, reading.command, [], [])
}

// It makes no difference where the edges between the pieces fall.
pub proof fn has_the_same_words(pieces: [Text]) {
  decreases pieces.size
  require pieces.size > 0, every piece in pieces { is_spelled(:words, piece) }
  claim Spelling.words.of(pieces) == pieces.join(" ").parts(' ')

  last = pieces.size - 1
  if last > 0 { has_the_same_words(pieces[..last]) }
}

pub proof fn has_its_sounds_and_words(pieces: [Text]) {
  decreases pieces.size
  require pieces.size > 0, every piece in pieces { is_spelled(:sounds_and_words, piece) }

  spec symbols = Spelling.sounds_and_words.of(pieces)
  claim sounds.audible(symbols) == Spelling.sounds.of(pieces)
  claim sounds.written(symbols) == pieces.join(" ").parts(' ')

  last = pieces.size - 1
  if last > 0 { has_its_sounds_and_words(pieces[..last]) }
}

spec fn fills(network: Network, token: Token, piece: Str) -> Bool {
  match token {
    :word(word) => piece == word
    :slot(name) => network.list_starts.get(name) is some(first)
      and is_open(network.states, first, :several)
      and has_entry(network.spelling, network.states, first, name, piece)
  }
}

// Each of these lemmas puts some moves in front of a route that's known to lead on.
proof fn form_leads(
  network: Network,
  form: [Token],
  pieces: [Text],
  id: Id,
  moves: [Move],
  symbols: [Text],
) {
  decreases form.size
  require is_open(network.states, start, :several), form.size == pieces.size
  require every at, token in form { fills(network, token, pieces[at]) }
  require follow_form(network.spelling, network.states, form, id) is some(to)
    and network.leads(Cursor { state: to }, moves, symbols, id)
  claim network.leads(
    Cursor { state: start },
    route(network.spelling, form, pieces) + moves,
    network.spelling.of(pieces) + symbols,
    id,
  )

  if form.is_empty() { return }
  last = form.size - 1
  from = follow_form(network.spelling, network.states, form[..last], id) else start
  said = network.spelling.symbols(pieces[last])
  if form[last] is :slot(name) {
    slot_leads(network, from, name, pieces[last], id, moves, symbols)
  } else {
    path_leads(network, Cursor { state: from }, said, :only(id), id, moves, symbols)
  }

  form_leads(
    network,
    form[..last],
    pieces[..last],
    id,
    moves_for(network.spelling, form[last], pieces[last]) + moves,
    said + symbols,
  )
}

proof fn slot_leads(
  network: Network,
  from: Size,
  name: Text,
  piece: Str,
  id: Id,
  moves: [Move],
  symbols: [Text],
) {
  require is_open(network.states, from, :only(id)), fills(network, :slot(name), piece)
  require after_slot(network.states, from, name, :only(id)) is some(to)
    and network.leads(Cursor { state: to }, moves, symbols, id)
  claim network.leads(
    Cursor { state: from },
    moves_for(network.spelling, :slot(name), piece) + moves,
    network.spelling.symbols(piece) + symbols,
    id,
  )

  inside = network.after_silent(Cursor { state: from }, :enter(name)) else Cursor { state: start }
  said = network.spelling.symbols(piece)
  back = Move.leave(Filling { list: name, entry: piece })
  path_leads(network, inside, said, :several, id, [back] + moves, symbols)
}

proof fn path_leads(
  network: Network,
  from: Cursor,
  path: [Text],
  owner: Owner,
  id: Id,
  moves: [Move],
  symbols: [Text],
) {
  decreases path.size
  require owner == :several or owner == :only(id), is_open(network.states, from.state, owner)
  require follow(network.states, from.state, path, owner) is some(to)
    and network.leads(Cursor { ..from, state: to }, moves, symbols, id)
  claim network.leads(from, speaking(path) + moves, path + symbols, id)

  if path.is_empty() { return }
  last = path.size - 1
  path_leads(network, from, path[..last], owner, id, [Move.speak] + moves, [path[last]] + symbols)
}

pub spec fn Network.can_open_with(self, symbol: Str) -> Bool {
  root = @states.get(start) else return false
  root.next.has(symbol) or any name, _ in root.slots {
    @list_starts.get(name) is some(first)
      and @states.get(first) is some(state)
      and state.next.has(symbol)
  }
}

pub spec fn Network.says_later(self, symbol: Str) -> Bool {
  any at, state in @states { at > start and state.next.has(symbol) }
}

pub proof fn has_opening(network: Network, reading: Reading) {
  spec said = Spelling.words.of(reading.pieces)

  require network.spelling == :words, network.can_say(reading)
  require reading.form.size == reading.pieces.size, reading.pieces.size > 0
  require every piece in reading.pieces { is_spelled(:words, piece) }

  claim said.size > 0 and network.can_open_with(said[0])

  begins_with_a_word(reading.form, reading.pieces)
}

proof fn begins_with_a_word(form: [Token], pieces: [Text]) {
  decreases form.size
  require form.size == pieces.size, pieces.size > 0, is_spelled(:words, pieces[0])

  spec moves = route(:words, form, pieces)
  claim moves.size > 0
    and (moves[0] is :speak or (moves[0] is :enter(_) and moves.size > 1 and moves[1] is :speak))

  if form.size > 1 {
    begins_with_a_word(form[..form.size - 1], pieces[..form.size - 1])
  }
}

pub proof fn has_later_word(network: Network, reading: Reading, at: Int) {
  spec said = network.spelling.of(reading.pieces)

  require network.can_say(reading), 0 < at < said.size

  claim network.says_later(said[at])

  moves = route(network.spelling, reading.form, reading.pieces)
  never_returns(network, Cursor { state: start }, moves, said, reading.command, at)
}

proof fn never_returns(
  network: Network,
  from: Cursor,
  moves: [Move],
  symbols: [Text],
  id: Id,
  at: Int,
) {
  decreases moves.size
  require network.leads(from, moves, symbols, id), 0 <= at < symbols.size
  require from.back != start, at > 0 or from.state > start
  claim network.says_later(symbols[at])

  if moves[0] is not :speak {
    never_returns(
      network,
      network.after_silent(from, moves[0]) else from,
      moves[1..],
      symbols,
      id,
      at,
    )
  } else if at > 0 {
    never_returns(
      network,
      network.after_spoken(from, symbols[0]) else from,
      moves[1..],
      symbols[1..],
      id,
      at - 1,
    )
  }
}
