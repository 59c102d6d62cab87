// Commands as a tree of what's said, in which those that begin alike share a path.
//
// A word list has one tree of its own, which each slot calls and then returns from. So a phrase
// with four slots costs four steps here, and not the millions of phrases that it expands to.
import ./contexts { Id }
import ./phrase { Form, Token }
import ./readings { Filling, Reading, is_reading, taken }
import ./sounds
import ./vocabulary { Vocabulary }
import ./word_lists { Entry, WordList }

part proofs/network
part proofs/routes

pub const start: Size = 0

// No step leads back to the start.
pub type Later = Size where it > start

// What a tree branches on. With `sounds_and_words`, words that sound the same get paths of their
// own.
pub type Spelling = words | sounds | sounds_and_words

pub fn Spelling.symbols(self, said: Str) -> List<Text> {
  claim if self == :words { result == said.bytes.parts(' ') }
  claim if self == :sounds_and_words { sounds.is_transcript(result, said) }

  match self {
    :words => said.split(' ').list().map(word => Text(word))
    :sounds => sounds.pronounce(said)
    :sounds_and_words => sounds.transcribe(said)
  }
}

pub spec fn Spelling.of(self, pieces: [Text]) -> [Text] {
  pieces.flat_map(piece => @symbols(piece))
}

// A form of a command, which has been said in full.
pub data Ending { command: Id, form: Form }

// The commands that a state leads to. Any number of them may call a list's states.
pub type Owner = only(Id) | several

pub data State {
  owner: Owner,
  next: Map<Text, Later> = Map(),
  // For each list that can be said here, the state that comes after it.
  slots: Map<Text, Later> = Map(),
  endings: List<Ending> = [],
  // In a list's tree, the entries that end here. Several may sound the same.
  entries: List<Filling> = [],
}

// How far one side of a walk has come. Inside a list's tree, `back` is the state to return to.
pub data Cursor { state: Size, back: Size? = none }

pub type Network {
  pub readonly spelling: Spelling,
  pub readonly states: List<State>,
  pub readonly list_starts: Map<Text, Later>,
}

// It has a path for each form of the command, and for each entry of the lists in its slots.
pub spec fn Network.knows(self, all: Vocabulary, id: Id) -> Bool {
  command = all.commands.get(id) else return false
  (every form in command.phrase.forms { has_form(@spelling, @states, id, form) })
    and every term in command.phrase.terms {
      if term is :slot(name) { @list_starts.has(name) }
    }
    and has_roots(self, all.lists)
}

pub fn Network.new(all: Vocabulary, commands: [Id], spelling: Spelling) -> Network {
  claim result.spelling == spelling and every id in commands { result.knows(all, id) }

  var network = Network { spelling, states: [State { owner: :several }], list_starts: Map() }
  for at, id in commands {
    invariant every done in commands[..at] { network.knows(all, done) }

    spec before = network
    network.add_command(all, id)
    prove every done in commands[..at] { network.knows(all, done) } by {
      still_knows(before, network, all, done)
    }
  }

  network
}

fn Network.add_command(edit self, all: Vocabulary, id: Id) {
  proved require has_roots(self, all.lists)
  claim extends(old self, self) and @knows(all, id)

  phrase = all.commands[id].phrase
  names = phrase.lists()
  for at, name in names {
    invariant extends(old self, self) and has_roots(self, all.lists)
    invariant every done in names[..at] { @list_starts.has(done) }

    @add_list(all, name)
  }

  for at, form in phrase.forms {
    invariant extends(old self, self) and has_roots(self, all.lists)
    invariant every name in names { @list_starts.has(name) }
    invariant every done in phrase.forms[..at] { has_form(@spelling, @states, id, done) }

    spec before = self
    add_form(edit @states, @spelling, Ending { command: id, form })
    proof keeps_roots(before, self, all.lists)
  }
}

fn Network.add_list(edit self, all: Vocabulary, name: Str) {
  proved require has_roots(self, all.lists)
  claim extends(old self, self) and has_roots(self, all.lists) and @list_starts.has(name)

  if @list_starts.has(name) { return }
  first = add_entries(edit @states, @spelling, name, all.lists[name].entries)
  @list_starts[name] = first
}

fn add_entries(edit states: List<State>, spelling: Spelling, list: Str, entries: [Entry]) -> Later {
  claim grows(old states, states) and is_open(states, result, :several)
  claim every entry in entries { has_entry(spelling, states, result, list, entry.spoken) }

  first = add_state(edit states, :several)
  for at, entry in entries {
    invariant grows(old states, states) and is_open(states, first, :several)
    invariant every done in entries[..at] { has_entry(spelling, states, first, list, done.spoken) }

    add_entry(edit states, spelling, first, list, entry.spoken)
  }

  first
}

fn add_entry(edit states: List<State>, spelling: Spelling, first: Size, list: Str, spoken: Str) {
  claim grows(old states, states) and has_entry(spelling, states, first, list, spoken)

  last = add_path(edit states, first, spelling.symbols(spoken), :several)
  spec before = states
  states[last].entries.push(Filling { list, entry: spoken })
  prove grows(before, states)
}

fn add_form(edit states: List<State>, spelling: Spelling, ending: Ending) {
  claim grows(old states, states) and has_form(spelling, states, ending.command, ending.form)

  var at = start
  for done, token in ending.form {
    invariant grows(old states, states)
    invariant follow_form(spelling, states, ending.form[..done], ending.command) == at

    spec before = states
    at = match token {
      :word(word) => add_path(edit states, at, spelling.symbols(word), :only(ending.command))
      :slot(name) => add_slot(edit states, at, name, :only(ending.command))
    }

    proof keeps_form(spelling, before, states, ending.form[..done], ending.command)
  }

  spec before = states
  states[at].endings.push(ending)
  proof keeps_form(spelling, before, states, ending.form, ending.command)
}

fn add_path(edit states: List<State>, from: Size, symbols: [Text], owner: Owner) -> Size {
  claim grows(old states, states) and follow(states, from, symbols, owner) == result

  var at = from
  for done, symbol in symbols {
    invariant grows(old states, states) and follow(states, from, symbols[..done], owner) == at

    at = add_symbol(edit states, at, symbol, owner)
  }

  at
}

fn add_symbol(edit states: List<State>, from: Size, symbol: Str, owner: Owner) -> Size {
  claim grows(old states, states) and after_symbol(states, from, symbol, owner) == result

  next = states[from].next.get(symbol) else add_state(edit states, owner)
  states[from].next[symbol] = next
  states[next].share_with(owner)
  next
}

fn add_slot(edit states: List<State>, from: Size, name: Str, owner: Owner) -> Size {
  claim grows(old states, states) and after_slot(states, from, name, owner) == result

  next = states[from].slots.get(name) else add_state(edit states, owner)
  states[from].slots[name] = next
  states[next].share_with(owner)
  next
}

fn add_state(edit states: List<State>, owner: Owner) -> Later {
  states.push(State { owner })
  states.size - 1
}

fn State.share_with(edit self, owner: Owner) {
  if @owner != owner { @owner = :several }
}

// The symbols that a command can begin with.
pub fn Network.openings(self) -> List<Text> {
  claim every symbol: Text {
    if @can_open_with(symbol) { result.has(symbol) }
  }

  firsts = [start] + @states[start].slots.keys().map(name => Size(@list_starts[name]))
  firsts.flat_map(first => @states[first].next.keys())
}

// Whether any of these symbols is in a word list, or in a command after its beginning.
pub fn Network.has_later(self, symbols: [Text]) -> Bool {
  claim result == any symbol in symbols { @says_later(symbol) }

  @states[start + 1..].any(state => symbols.any(symbol => state.next.has(symbol)))
}
