// Commands as a tree of what's said, in which those that begin alike share a path.
//
// A word list has one tree of its own, which each slot calls and then returns from. So a phrase
// with four slots costs four steps here, and not the millions of phrases that it expands to.
import ./contexts { Id }
import ./phrase { Form }
import ./vocabulary { Vocabulary }

pub const start: Size = 0

// A form of a command, which has been said in full.
pub data Ending { command: Id, form: Form }

// The commands that a state leads to. A list's states have none, since any command may call them.
pub type Owner = nobody | only(Id) | several

pub data State {
  owner: Owner = :nobody,
  next: Map<Text, Size> = Map(),
  // For each list that can be said here, the state that comes after it.
  slots: Map<Text, Size> = Map(),
  endings: List<Ending> = [],
  // In a list's tree, the entry that ends here.
  entry: Text? = none,
}

pub type Network { pub readonly states: List<State>, pub readonly list_starts: Map<Text, Size> }

// `spell` turns words into the symbols that the tree branches on.
pub fn Network.new(all: Vocabulary, commands: [Id], spell: fn(Str) -> List<Text>) -> Network {
  var network = Network { states: [State {}], list_starts: Map() }
  for id in commands {
    phrase = all.commands[id].phrase
    for name in phrase.lists() { network.add_list(all, name, spell) }
    for form in phrase.forms { network.add_form(Ending { command: id, form }, spell) }
  }

  network
}

fn Network.add_list(edit self, all: Vocabulary, name: Str, spell: fn(Str) -> List<Text>) {
  if @list_starts.has(name) { return }
  first = @add_state()
  @list_starts[name] = first
  for entry in all.lists[name].entries {
    last = @add_path(first, spell(entry.spoken), :nobody)
    if @states[last].entry is none { @states[last].entry = entry.spoken }
  }
}

fn Network.add_form(edit self, ending: Ending, spell: fn(Str) -> List<Text>) {
  var at = start
  for token in ending.form {
    at = match token {
      :word(word) => @add_path(at, spell(word), :only(ending.command))
      :slot(name) => @add_slot(at, name, :only(ending.command))
    }
  }

  @states[at].endings.push(ending)
}

fn Network.add_path(edit self, from: Size, symbols: [Text], owner: Owner) -> Size {
  var at = from
  for symbol in symbols {
    next = @states[at].next.get(symbol) else @add_state()
    @states[at].next[symbol] = next
    @states[next].share_with(owner)
    at = next
  }

  at
}

fn Network.add_slot(edit self, from: Size, name: Str, owner: Owner) -> Size {
  next = @states[from].slots.get(name) else @add_state()
  @states[from].slots[name] = next
  @states[next].share_with(owner)
  next
}

fn Network.add_state(edit self) -> Size {
  @states.push(State {})
  @states.size - 1
}

fn State.share_with(edit self, owner: Owner) {
  @owner = if @owner == :nobody or @owner == owner { owner } else { :several }
}

// The symbols that a command can begin with.
pub fn Network.openings(self) -> List<Text> {
  firsts = [start] + @states[start].slots.keys().map(name => @list_starts[name])
  firsts.flat_map(first => @states[first].next.keys())
}

// Whether any of these symbols is in a word list, or in a command after its beginning.
pub fn Network.has_later(self, symbols: [Text]) -> Bool {
  @states[start + 1..].any(state => symbols.any(symbol => state.next.has(symbol)))
}
