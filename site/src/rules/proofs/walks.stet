// How the proofs of both walks follow a route, a move at a time.
part of walks

// What's left of one side's route.
pub spec data Rest { moves: [Move], symbols: [Text] }

pub spec fn Rest.of(network: Network, reading: Reading) -> Rest {
  Rest {
    moves: route(network.spelling, reading.form, reading.pieces),
    symbols: network.spelling.of(reading.pieces),
  }
}

pub spec fn Rest.is_silent(self) -> Bool { @moves.size > 0 and @moves[0] is not :speak }

pub spec fn Rest.leads(self, network: Network, from: Cursor, id: Id) -> Bool {
  network.leads(from, @moves, @symbols, id)
}

pub spec fn Rest.next(self) -> Rest {
  if @moves.is_empty() { return self }
  Rest {
    moves: @moves[1..],
    symbols: if @is_silent() or @symbols.is_empty() { @symbols } else { @symbols[1..] },
  }
}

// Where its first move goes.
pub spec fn Rest.cursor(self, network: Network, from: Cursor) -> Cursor {
  if @is_silent() { return network.after_silent(from, @moves[0]) else from }
  symbol = @symbols.first() else return from
  network.after_spoken(from, symbol) else from
}

pub proof fn takes_a_move(rest: Rest, network: Network, from: Cursor, id: Id) {
  require rest.leads(network, from, id)
  claim network.states.get(from.state) is some(state)
    and (state.owner == :several or state.owner == :only(id))
  claim if rest.moves.is_empty() {
    rest.symbols.is_empty() and ends(network.states, from.state, id)
  } else {
    rest.next().leads(network, rest.cursor(network, from), id)
  }

  claim if rest.is_silent() {
    network.after_silent(from, rest.moves[0]) == rest.cursor(network, from)
  } else if rest.moves.size > 0 {
    rest.symbols.size > 0
      and network.after_spoken(from, rest.symbols[0]) == rest.cursor(network, from)
  }
}
