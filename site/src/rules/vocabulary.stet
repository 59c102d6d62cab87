// Everything that can be said: the commands, and the contexts and word lists that they use.
import json { Json }
import unicode
import ./action_slots { Slot }
import ./contexts { Context, Contexts, Id, everywhere, is_inside, is_situation }
import ./phrase { Term, Phrase }
import ./word_lists { Entry, WordList }
import ./words { Refusal, refusal }

pub data Command { phrase: Phrase, action: Text, context: Id }

pub data Vocabulary {
  contexts: Contexts,
  lists: Map<Text, WordList>,
  commands: Map<Id, Command>,
  next_id: Id,
}

pub Vocabulary is Json

pub fn Vocabulary.new() -> Vocabulary {
  var all = Contexts()
  all[everywhere] = Context { name: "Everywhere", parent: none }
  Vocabulary { contexts: all, lists: Map(), commands: Map(), next_id: everywhere + 1 }
}

// Each `save` adds something new if `id` is none, and otherwise replaces what has that id.
pub fn Vocabulary.save_command(edit self, id: Id?, command: Command) -> ignorable Id {
  if id is some(known) and not @commands.has(known) { fail gone("command") }
  @check_command(command)
  saved = id else @new_id()
  @commands[saved] = command
  saved
}

pub fn Vocabulary.check_command(self, command: Command) {
  if not @contexts.has(command.context) { fail gone("context") }
  for list in command.phrase.lists() {
    if not @lists.has(list) { fail refusal("There’s no word list called “{list}”.") }
  }
}

pub fn Vocabulary.remove_command(edit self, id: Id) { @commands.retain((other, _) => other != id) }

pub fn Vocabulary.save_context(edit self, id: Id?, context: Context) -> ignorable Id {
  if id is some(known) and not @contexts.has(known) { fail gone("context") }
  @check_context(id, context)
  saved = id else @new_id()
  contexts.put(edit @contexts, saved, context)
  saved
}

fn Vocabulary.check_context(self, id: Id?, context: Context) {
  parent = context.parent else fail refusal("A context has to be inside another.")
  if context.name.is_blank() { fail refusal("Give the context a name.") }
  if not @contexts.has(parent) { fail gone("context") }
  if id is some(moved) and contexts.is_within(@contexts, parent, moved) {
    fail refusal("A context can’t be inside itself.")
  }

  for other in @contexts_called(context.name, parent) {
    if other != id {
      fail refusal("“{@contexts[other].name}” is already in {@contexts[parent].name}.")
    }
  }
}

pub fn Vocabulary.contexts_called(self, name: Str, parent: Id) -> List<Id> {
  @contexts.keys().filter(
    id => @contexts[id].parent == parent and unicode.equals_no_case(@contexts[id].name, name)
  )
}

// Removes a context, along with the contexts and commands inside it.
pub fn Vocabulary.remove_context(edit self, id: Id) {
  if id == everywhere { fail refusal("Everywhere can’t be deleted.") }
  doomed = Set.of(@contexts.keys().filter(other => contexts.is_within(@contexts, other, id)))
  @contexts.retain((other, _) => not doomed.has(other))
  @commands.retain((_, command) => not doomed.has(command.context))
}

pub fn Vocabulary.commands_within(self, context: Id) -> List<Id> {
  claim every id: Id {
    result.has(id)
      == (@commands.get(id) is some(command) and is_inside(@contexts, command.context, context))
  }

  @commands.keys().filter(id => contexts.is_within(@contexts, @commands[id].context, context))
}

// `active` is a mix of contexts that can be on at once, and all these commands are active in it.
pub spec fn are_active(all: Vocabulary, commands: [Id], active: [Id]) -> Bool {
  is_situation(all.contexts, active) and every id in commands {
    all.commands.get(id) is some(command) and active.has(command.context)
  }
}

pub spec fn are_together(all: Vocabulary, commands: [Id]) -> Bool {
  any active: List<Id> { are_active(all, commands, active) }
}

pub fn Vocabulary.can_be_together(self, commands: [Id]) -> Bool {
  claim result == are_together(self, commands)

  contexts.situation_with(@contexts, commands.map(id => @commands[id].context)) is not none
}

// Their anchors let the second command be said straight after the first.
pub spec fn are_chainable(all: Vocabulary, first: Id, second: Id) -> Bool {
  (some(early), some(late)) = (all.commands.get(first), all.commands.get(second)) else return false
  not early.phrase.anchors.at_end and not late.phrase.anchors.at_start
}

// A list that gets a new name takes its slots along, in phrases and in actions.
pub fn Vocabulary.save_list(edit self, id: Id?, name: Str, entries: [Entry]) -> ignorable Id {
  check_list(name, entries)
  if @lists.get(name) is some(namesake) and namesake.id != id {
    fail refusal("There’s already a word list called “{name}”.")
  }

  if id is some(known) {
    @rename_list(@list_name(known) else fail gone("word list"), name)
  }

  saved = id else @new_id()
  @lists[name] = WordList { id: saved, entries }
  saved
}

pub fn check_list(name: Str, entries: [Entry]) {
  if not words.is_list_name(name) {
    fail refusal("Name the list with small letters and underscores, such as “arrow_key”.")
  }

  if entries.is_empty() { fail refusal("A word list needs at least one entry.") }
  if word_lists.read_entries(word_lists.write_entries(entries)) != entries {
    fail refusal("The entries of “{name}” aren’t in plain, small words.")
  }
}

fn Vocabulary.rename_list(edit self, from: Str, to: Str) {
  if from == to { return }
  users = @commands_using(from)
  for id in users {
    command = @commands[id]
    if action_slots.mentions(command.action, to) {
      fail refusal(
        "The action of “{command.phrase}” has “\{{to}}” in it, which would become a slot."
      )
    }
  }

  for id in users {
    edit command = @commands[id]
    terms =
      command.phrase.terms.map(term => if term == :slot(from) { Term.slot(to) } else { copy term })
    command.phrase = Phrase.of(terms, command.phrase.anchors)
    command.action = action_slots.replaced(command.action, slot => if slot.list == from {
      Slot { ..slot, list: to }.text()
    } else {
      none
    })
  }

  @lists.retain((name, _) => name != from)
}

pub fn Vocabulary.remove_list(edit self, id: Id) {
  name = @list_name(id) else return
  users = @commands_using(name).size
  if users > 0 {
    fail refusal(
      "“{name}” fills a slot in {users.with_noun("command", "commands")}, so it has to stay."
    )
  }

  @lists.retain((_, list) => list.id != id)
}

pub fn Vocabulary.list_name(self, id: Id) -> Text? {
  @lists.keys().first_where(name => @lists[name].id == id)
}

pub fn Vocabulary.commands_using(self, list: Str) -> List<Id> {
  @commands.keys().filter(id => @commands[id].phrase.lists().has(list))
}

// Holds a vocabulary that came from outside to the rules that the edits above keep.
pub fn Vocabulary.check(self) {
  ids = @contexts.keys() + @commands.keys() + @lists.values().map(list => list.id)
  if Set.of(ids).size < ids.size or ids.any(id => id >= @next_id) {
    fail refusal("Its ids are muddled.")
  }

  if @contexts.get(everywhere) != Vocabulary().contexts[everywhere] {
    fail refusal("It has no outermost context.")
  }

  for id, context in @contexts {
    if id != everywhere { @check_context(id, context) }
  }

  for name, list in @lists { check_list(name, list.entries) }
  for _, command in @commands { @check_command(command) }
}

pub fn Vocabulary.new_id(edit self) -> Id {
  id = @next_id
  @next_id = Id.of(id + 1) else fail refusal("This register has run out of labels.")
  id
}

fn gone(what: Str) -> Refusal { refusal("That {what} has been deleted.") }
