// Brings Talon files into a vocabulary, each in place of what it brought before.
import unicode
import ./contexts { Context, Id, everywhere }
import ./list_imports { ListFiles }
import ./matching { Earlier }
import ./report { Note, Report }
import ./sources { CommandSource, Sources, Written }
import ./talon { BadFile, Block, Level, Script }
import ./vocabulary { Command, Vocabulary }
import ./words { Refusal }

// `text` is none if the file couldn't be read.
pub data Chosen { name: Text, text: Text? }

// One of a file's commands, in one of its contexts.
data Wanted { line: Int, command: Command }

pub fn bring_in(edit all: Vocabulary, edit from: Sources, chosen: [Chosen]) -> Report {
  var report = Report {}
  (scripts, readable_lists) = read_files(chosen, edit report)
  var lists = readable_lists
  list_imports.settle_names(all, from, scripts.keys(), edit lists, edit report)
  list_imports.replace_lists(edit all, edit from, lists, edit report)
  for file, script in scripts {
    wanted = commands_in(edit all, edit from.contexts, file, script, edit report)
    replace_commands(edit all, edit from, file, wanted, edit report)
  }

  report.files = lists.keys() + scripts.keys()
  report.left_out.sort_by(note => (copy note.file, note.line else 0))
  from.files = Set.of(from.files + report.files).keys().sorted()
  report
}

// Removes a file and what it brought. It's refused while its list fills a slot.
pub fn take_out(edit all: Vocabulary, edit from: Sources, file: Str) {
  if from.list_from(file) is some(id) { all.remove_list(id) }
  drop_commands(edit all, edit from, Set.of(from.commands_from(file)))
  from.lists.retain((_, source) => source.file != file)
  from.files.retain(other => other != file)
}

fn drop_commands(edit all: Vocabulary, edit from: Sources, gone: Set<Id>) {
  all.commands.retain((id, _) => not gone.has(id))
  from.commands.retain((id, _) => not gone.has(id))
}

// Returns the files that can be read, in name order.
fn read_files(chosen: [Chosen], edit report: Report) -> (Map<Text, Script>, ListFiles) {
  var scripts = Map<Text, Script>(), lists = ListFiles(), copies = Map<Text, Int>()
  for file in chosen { copies.increment(file.name) }
  for file in chosen.sorted_by(it => copy it.name) {
    {
      if copies[file.name] > 1 {
        fail bad_file("Another of the chosen files has the same name.")
      }

      text = file.text else fail bad_file("It can’t be read as text.")
      match file.name.cut_last('.').1?.lower_ascii() else "" {
        "talon" => scripts[file.name] = talon.read_script(text)
        "talon-list" => lists[file.name] = talon.read_list(text)
        else => fail bad_file("It isn’t a .talon or .talon-list file.")
      }
    } catch e {
      report.left_out.push(Note { file: file.name, line: e.line, remark: e.reason })
    }
  }

  (scripts, lists)
}

fn bad_file(reason: Str) -> BadFile { BadFile { line: none, reason } }

// Returns a file's commands in each of its contexts, which are only made if there's one to go
// there.
fn commands_in(
  edit all: Vocabulary,
  edit known: Map<Text, Id>,
  file: Str,
  script: Script,
  edit report: Report,
) -> List<Wanted> {
  var taken = List<Wanted>()
  for block in script.blocks {
    line = block.first.number
    for list in block.lists() {
      if not all.lists.has(list) { report.needs.increment(list) }
    }

    command = read_command(all, block) catch e {
      report.left_out.push(Note { file, line, subject: block.first.text.trim(), remark: e.message })
      continue
    }

    taken.push(Wanted { line, command })
  }

  if taken.is_empty() { return [] }
  var places = Set<Id>()
  for levels in script.places { _ = places.add(context_for(edit all, edit known, levels)) }
  places.keys().flat_map(context => taken.map(it => Wanted {
    ..it,
    command: Command { ..it.command, context },
  }))
}

fn read_command(all: Vocabulary, block: Block) -> Command {
  command = Command { phrase: block.phrase(), action: block.action(), context: everywhere }
  all.check_command(command)
  command
}

// Finds the context that these levels led to before, or one with that name in that place, or else
// makes it.
fn context_for(edit all: Vocabulary, edit known: Map<Text, Id>, levels: [Level]) -> Id
    fails Refusal {
  level = levels.last() else return everywhere
  header = levels.map(it => "{it.group}: {unicode.name_key(it.name)}").join("\n")
  if known.get(header) is some(id) and all.contexts.has(id) { return id }

  parent = context_for(edit all, edit known, levels[..levels.size - 1])
  namesake = all.contexts.keys().first_where(
    id => all.contexts[id].parent == parent
      and unicode.equals_no_case(all.contexts[id].name, level.name)
  )
  found =
    namesake else all.save_context(none, Context { name: level.name, parent, group: level.group })
  known[header] = found
  found
}

fn replace_commands(
  edit all: Vocabulary,
  edit from: Sources,
  file: Str,
  wanted: [Wanted],
  edit report: Report,
) {
  own = from.commands_from(file)
  earlier = own.map(id => Earlier {
    id,
    source: from.commands[id],
    now: all.commands.get(id).map(command => Written.of(command)),
  })

  written = wanted.map(it => Written.of(it.command))
  pairs = matching.pair(earlier, written)
  report.tell_of_commands(all.contexts, earlier, written, pairs)

  var kept = Set<Size>(), gone = Set<Id>()
  for id in own {
    if pairs.get(id) is some(at) and all.commands.has(id) {
      all.commands[id] = wanted[at].command
      from.commands[id] = CommandSource { file, line: wanted[at].line, written: written[at] }
      _ = kept.add(at)
    } else {
      _ = gone.add(id)
    }
  }

  drop_commands(edit all, edit from, gone)
  for at, one in wanted {
    if kept.has(at) { continue }
    id = all.save_command(none, one.command)
    from.commands[id] = CommandSource { file, line: one.line, written: written[at] }
    report.added += 1
  }
}
