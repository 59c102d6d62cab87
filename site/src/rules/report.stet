// What an import does, for the person to see before it's made.
import ./contexts
import ./matching { Plan }
import ./sources { CommandSource, Sources, Written }
import ./talon { ListFile }
import ./vocabulary { Vocabulary }
import ./word_lists { Entry }

// A remark about a line of a file, or about all of it. `subject` is empty for a whole file.
pub data Note { file: Text, line: Int?, subject: Text = "", remark: Text }

pub data Report {
  // The files that weren't left out.
  files: List<Text> = [],
  added: Int = 0,
  changed: Int = 0,
  unchanged: Int = 0,
  // How many of the unchanged ones are stand-ins.
  stand_ins: Int = 0,
  removed: List<Note> = [],
  lists: List<Note> = [],
  lost_edits: List<Note> = [],
  ended_marks: Int = 0,
  left_out: List<Note> = [],
  // How many lines need each list that's missing.
  needs: Map<Text, Int> = Map(),
}

pub fn Report.missing_lists(self) -> List<(Text, Int)> {
  @needs.map((name, lines) => (copy name, lines)).sorted_by(((name, lines)) => (-lines, copy name))
}

// Says what becomes of a file's commands.
pub fn Report.tell_of_commands(edit self, all: Vocabulary, plan: Plan) {
  @added += plan.added.size
  for _, fate in plan.fates {
    match fate {
      :updated(was, now, next) => {
        if next.source.written == now { @unchanged += 1 } else { @changed += 1 }
        @lose(note_on(was, now.phrase), losses(all, was.written, now, next.source.written))
      }
      :removed(was, now) => {
        about = note_on(was, now.phrase)
        @removed.push(Note { ..about, remark: "In {contexts.path(all.contexts, now.context)}." })
        if now != was.written { @lose(about, ["You edited it, and it would be removed."]) }
      }
      :comes_back(was) => @lose(note_on(was, was.written.phrase), [comes_back])
    }
  }
}

// A line that has a stand-in counts as unchanged.
pub fn Report.tell_of_stand_ins(edit self, count: Int) {
  @unchanged += count
  @stand_ins += count
}

fn note_on(source: CommandSource, subject: Str) -> Note {
  Note { file: source.file, line: source.line, subject, remark: "" }
}

const comes_back = "You deleted it, and it would come back."

// An edit is lost if the file doesn't agree with the part that was edited.
fn losses(all: Vocabulary, was: Written, now: Written, next: Written) -> List<Text> {
  var lost = List<Text>()
  if now.phrase != was.phrase and next.phrase != now.phrase {
    lost.push("Your phrase would become “{next.phrase}”.")
  }

  if now.action != was.action and next.action != now.action {
    lost.push("Your action “{now.action}” would become “{next.action}”.")
  }

  if now.context != was.context and next.context != now.context {
    (here, there) =
      (contexts.path(all.contexts, now.context), contexts.path(all.contexts, next.context))
    lost.push("You moved it to {here}, and it would go to {there}.")
  }

  lost
}

// Says what becomes of a file's list.
pub fn Report.tell_of_list(edit self, all: Vocabulary, from: Sources, file: Str, next: ListFile) {
  about = Note { file, line: next.line, subject: next.name, remark: "Added." }
  id = from.list_from(file) else return @lists.push(about)
  name = all.list_name(id) else {
    @lists.push(about)
    return @lose(about, [comes_back])
  }

  (was, entries) = (from.lists[id], all.lists[name].entries)
  remark = if name != next.name {
    "Takes the place of “{name}”."
  } else if word_lists.are_same(entries, next.entries) {
    "Unchanged."
  } else {
    "Changed."
  }

  @lists.push(Note { ..about, remark })
  var lost = entry_losses(was.entries, entries, next.entries)
  if name != was.name and name != next.name {
    lost.insert(0, "Your name for it, “{name}”, would go.")
  }

  @lose(about, lost)
}

fn entry_losses(was: [Entry], now: [Entry], next: [Entry]) -> List<Text> {
  (before, mine, theirs) = (values(was), values(now), values(next))
  Set.of(before.keys() + mine.keys()).keys().filter_map(said => {
    if mine.get(said) == before.get(said) or mine.get(said) == theirs.get(said) { return none }
    value = mine.get(said) else return "You deleted “{said}”, and it would come back."
    other = theirs.get(said) else return "Your entry “{said}” would be removed."
    "Your value “{value}” for “{said}” would become “{other}”."
  })
}

fn values(entries: [Entry]) -> Map<Text, Text> {
  Map.of(entries, entry => (copy entry.spoken, copy entry.value))
}

fn Report.lose(edit self, about: Note, remarks: [Text]) {
  if not remarks.is_empty() {
    @lost_edits.push(Note { ..about, remark: remarks.join(" ") })
  }
}
