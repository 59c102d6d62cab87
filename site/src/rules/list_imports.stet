// Brings the lists of .talon-list files into a vocabulary.
import ./report { Note, Report }
import ./sources { ListSource, Sources, spares_lists }
import ./talon { ListFile }
import ./vocabulary { Vocabulary }
import ./word_lists { WordList, are_same }

// Lists by their files' names, in name order.
pub type ListFiles = Map<Text, ListFile>

// Leaves out the files that can't have their list's name. The commands of `scripts` are about to be
// replaced, so they hold on to no list.
pub fn settle_names(
  all: Vocabulary,
  from: Sources,
  scripts: [Text],
  edit files: ListFiles,
  edit report: Report,
) {
  claim every file, _ in files { (old files).has(file) }

  held = reasons(files, file => why_held(all, from, scripts, files, file))
  leave_out(edit files, held, edit report)

  // A name that one file gives up is free at once, or a second import would do more than the first.
  // But a file that's left out keeps its old name, which may then leave out another.
  loop {
    taken = reasons(files, file => why_taken(all, from, files, file))
    if taken.is_empty() { return }
    leave_out(edit files, taken, edit report)
  }
}

fn reasons(files: ListFiles, reason_for: fn(Str) -> Text?) -> List<Note> {
  files.filter_map((file, list) => reason_for(file)
    .map(remark => Note { file, line: list.line, remark }))
}

fn leave_out(edit files: ListFiles, notes: [Note], edit report: Report) {
  files.retain((file, _) => not notes.any(note => note.file == file))
  report.left_out.extend(notes)
}

// Renaming a list would alter the commands that use it, and they may not be this import's to alter.
fn why_held(all: Vocabulary, from: Sources, scripts: [Text], files: ListFiles, file: Str) -> Text? {
  held = try all.list_name(try from.list_from(file))
  if held == files[file].name { return none }
  users = all.commands_using(held).count(id => not from.has_command_from(id, scripts))
  if users == 0 { return none }
  "Its list is called “{held}” here, which fills a slot in {users.with_noun("command", "commands")} that this import leaves alone."
}

fn why_taken(all: Vocabulary, from: Sources, files: ListFiles, file: Str) -> Text? {
  name = files[file].name
  var rightful = try files.keys().first_where(other => files[other].name == name)
  if all.lists.get(name) is some(holder) {
    owner = (from.lists.get(holder.id) else return "You’ve made a word list called “{name}”.").file
    if (files.get(owner)?.name else name) == name { rightful = owner }
  }

  if rightful == file { none } else { "The word list “{name}” comes from {rightful}." }
}

pub fn replace_lists(
  edit all: Vocabulary,
  edit from: Sources,
  files: ListFiles,
  edit report: Report,
) {
  claim spares_lists(old all, old from, all, files.keys()) and (old all).next_id <= all.next_id
  claim identical(all.commands, (old all).commands)
    and identical(from.commands, (old from).commands)
    and identical(from.stand_ins, (old from).stand_ins)

  names = files.keys()
  var earlier = Map<Text, WordList>()
  for _, list in all.lists {
    if from.lists.get(list.id) is some(source) { earlier[source.file] = list }
  }

  for file, list in files { report.tell_of_list(all, from, file, list) }
  all.lists.retain((_, list) => not from.has_list_from(list.id, names))
  from.lists.retain((_, source) => not names.has(source.file))
  for file, list in files {
    if all.lists.has(list.name) { panic("a file whose list's name is taken was left out") }
    was: read WordList? = earlier.get(file)
    id = was?.id else all.new_id()

    // An entry that has only moved to another line is no change, and mustn't end a mark.
    entries = if was is some(it) and are_same(it.entries, list.entries) {
      it.entries
    } else {
      list.entries
    }

    all.lists[list.name] = WordList { id, entries }
    from.lists[id] = ListSource { file, name: list.name, entries }
  }
}
