// Where imported things came from. It's kept apart from the vocabulary, so that a command which
// moves to another line is still the same command.
import json { Json }
import ./contexts { Id }
import ./vocabulary { Command, Vocabulary }
import ./word_lists { Entry }
import ./words { refusal }

// A command with its phrase left as text, which is all that's needed to compare it.
pub data Written { phrase: Text, action: Text, context: Id }

pub fn Written.of(command: Command) -> Written {
  Written { phrase: command.phrase.text(), action: command.action, context: command.context }
}

// A source has what its file said, and outlasts an edit or a deletion on the page. That's how the
// next import knows of them.
pub data CommandSource { file: Text, line: Int, written: Written }
pub data ListSource { file: Text, name: Text, entries: List<Entry> }

pub data Sources {
  // Each file that has been imported, in name order, even if it brought nothing.
  files: List<Text> = [],
  // The commands and lists that files brought, which are theirs to replace or remove.
  commands: Map<Id, CommandSource> = Map(),
  lists: Map<Id, ListSource> = Map(),
  // Lets the next import find each header's context, even if it's been moved. See headers.stet.
  contexts: Map<Text, Id> = Map(),
  // The line that each stand-in stands for. No file brought it, so none may change or remove it,
  // and it's kept out of `commands`. See stand_ins.stet.
  stand_ins: Map<Id, CommandSource> = Map(),
}

pub Sources is Json

pub fn Sources.commands_from(self, file: Str) -> List<Id> {
  @commands.keys().filter(id => @commands[id].file == file)
}

// The line that a command came from or stands for. A stand-in only has its line while the two are
// the same.
pub fn Sources.line_of(self, all: Vocabulary, id: Id) -> CommandSource? {
  claim if not @commands.has(id) {
    result == if is_standing(all, self, id) { @stand_ins.get(id) } else { none }
  }

  if @commands.get(id) is some(source) { return source }
  line = try @stand_ins.get(id)
  if Written.of(try all.commands.get(id)) == line.written { line } else { none }
}

spec fn is_standing(all: Vocabulary, from: Sources, id: Id) -> Bool {
  (some(command), some(source)) = (all.commands.get(id), from.stand_ins.get(id)) else return false
  command.phrase.text() == source.written.phrase
    and command.action == source.written.action
    and command.context == source.written.context
}

// This command stands for a line in some file other than these.
pub spec fn stands_elsewhere(all: Vocabulary, from: Sources, id: Id, files: [Text]) -> Bool {
  is_standing(all, from, id) and not files.has(from.stand_ins[id].file)
}

pub fn Sources.list_from(self, file: Str) -> Id? {
  @lists.keys().first_where(id => @lists[id].file == file)
}

pub fn Sources.has_command_from(self, id: Id, files: [Text]) -> Bool {
  @commands.get(id) is some(source) and files.has(source.file)
}

pub fn Sources.has_list_from(self, id: Id, files: [Text]) -> Bool {
  @lists.get(id) is some(source) and files.has(source.file)
}

pub fn Sources.stand_in_count(self, all: Vocabulary, file: Str) -> Int {
  @stand_ins.count((id, source) => source.file == file and @line_of(all, id) is not none)
}

fn Sources.brought_count(self, all: Vocabulary, file: Str) -> Int {
  @commands.count((id, source) => source.file == file and all.commands.has(id))
}

// Says what a file has here, stand-ins included, such as "3 commands".
pub fn Sources.contents(self, all: Vocabulary, file: Str) -> Text {
  @list_text(all, file) else commands_text(@brought_count(all, file) + @stand_in_count(all, file))
}

// Says what a file brought, which is what goes if it's removed.
pub fn Sources.brought_by(self, all: Vocabulary, file: Str) -> Text {
  @list_text(all, file) else commands_text(@brought_count(all, file))
}

fn Sources.list_text(self, all: Vocabulary, file: Str) -> Text? {
  name = try all.list_name(try @list_from(file))
  "the word list “{name}”"
}

fn commands_text(count: Int) -> Text { count.with_noun("command", "commands") }

// Each command that none of these files brought is as it was, and so is its source.
// Every id in use is below `next_id`, which is checked when a register is read.
pub spec fn spares_commands(
  was: Vocabulary,
  had: Sources,
  now: Vocabulary,
  has: Sources,
  files: [Text],
) -> Bool {
  was.next_id <= now.next_id and every id: Id {
    if id < was.next_id and not (had.commands.get(id) is some(source) and files.has(source.file)) {
      identical(now.commands.get(id), was.commands.get(id))
        and identical(has.commands.get(id), had.commands.get(id))
    }
  }
}

// So is each such list.
pub spec fn spares_lists(was: Vocabulary, had: Sources, now: Vocabulary, files: [Text]) -> Bool {
  every name, list in was.lists {
    (had.lists.get(list.id) is some(source) and files.has(source.file))
      or now.lists.get(name) == list
  }
}

// No other file's line loses the command that stands for it, which could hide a clash.
pub spec fn spares_stand_ins(was: Vocabulary, had: Sources, has: Sources, files: [Text]) -> Bool {
  every id: Id {
    if stands_elsewhere(was, had, id, files) { has.stand_ins.get(id) == had.stand_ins.get(id) }
  }
}

pub fn location_text(file: Str, line: Int?) -> Text {
  if line is some(number) { "{file} line {number}" } else { file }
}

// An id that hasn't been given out yet would give a file the next thing that the person makes.
pub fn Sources.check(self, all: Vocabulary) {
  known = Set.of(@files)
  list_files = @lists.values().map(source => copy source.file)
  ids = @commands.keys() + @stand_ins.keys() + @lists.keys() + @contexts.values()
  if ids.any(id => id >= all.next_id)
      or known.size < @files.size
      or Set.of(list_files).size < list_files.size
      or list_files.any(file => not known.has(file))
      or @commands.any((_, source) => not known.has(source.file))
      or @stand_ins.any((id, source) => not known.has(source.file) or @commands.has(id)) {
    fail refusal("Its record of imported files is muddled.")
  }
}
