// Brings Talon files into a vocabulary, each in place of what it brought before.
import unicode
import ./contexts { Id, everywhere }
import ./headers { KnownHeaders, adds_only_contexts }
import ./list_imports { ListFiles }
import ./matching { Earlier }
import ./report { Note, Report }
import ./sources {
  CommandSource, Sources, Written, spares_commands, spares_lists, spares_stand_ins,
}
import ./stand_ins { StandIns }
import ./talon { BadFile, Block, Script }
import ./vocabulary { Command, Vocabulary }

// `text` is none if the file couldn't be read.
pub data Chosen { name: Text, text: Text? }

// One of a file's commands, in one of its contexts.
data Wanted { line: Int, command: Command }

fn Wanted.source(self, file: Str) -> CommandSource {
  CommandSource { file, line: @line, written: Written.of(@command) }
}

pub fn bring_in(edit all: Vocabulary, edit from: Sources, chosen: [Chosen]) -> Report {
  claim if succeeds {
    (every name in result.files {
      any file in chosen { file.name == name }
    })
      and spares_commands(old all, old from, all, from, result.files)
      and spares_lists(old all, old from, all, result.files)
      and spares_stand_ins(old all, old from, from, result.files)
  }

  var report = Report {}
  (scripts, readable_lists) = read_files(chosen, edit report)
  var lists = readable_lists
  list_imports.settle_names(all, from, scripts.keys(), edit lists, edit report)
  list_imports.replace_lists(edit all, edit from, lists, edit report)
  headers.forget_wrong_keys(edit from.contexts, all)
  var typed = StandIns(all, from, scripts.keys(), find_staying(all, from, scripts))
  for file, script in scripts {
    wanted = commands_in(edit all, edit from.contexts, file, script, edit report)
    replace_commands(edit all, edit from, edit typed, file, wanted, edit report)
  }

  typed.record(edit from, scripts.keys())
  report.files = lists.keys() + scripts.keys()
  report.left_out.sort_by(note => (name_order(note.file), note.line else 0))
  from.files = Set.of(from.files + report.files).keys().sorted_by(name => name_order(name))
  report
}

// Removes a file and what it brought. It's refused while its list fills a slot.
pub fn take_out(edit all: Vocabulary, edit from: Sources, file: Str) {
  if from.list_from(file) is some(id) { all.remove_list(id) }
  drop_commands(edit all, edit from, Set.of(from.commands_from(file)))
  from.lists.retain((_, source) => source.file != file)
  from.stand_ins.retain((_, source) => source.file != file)
  from.files.retain(other => other != file)
}

fn drop_commands(edit all: Vocabulary, edit from: Sources, gone: Set<Id>) {
  claim identical(all, Vocabulary { ..old all, commands: all.commands })
  claim identical(from, Sources { ..old from, commands: from.commands })
  claim every id: Id {
    if gone.has(id) {
      not all.commands.has(id) and not from.commands.has(id)
    } else {
      identical(all.commands.get(id), (old all).commands.get(id))
        and identical(from.commands.get(id), (old from).commands.get(id))
    }
  }

  all.commands.retain((id, _) => not gone.has(id))
  from.commands.retain((id, _) => not gone.has(id))
}

// Returns the files that can be read, in name order.
fn read_files(chosen: [Chosen], edit report: Report) -> (Map<Text, Script>, ListFiles) {
  claim every name: Text {
    if result.0.has(name) or result.1.has(name) {
      any file in chosen { file.name == name }
    }
  }

  var scripts = Map<Text, Script>(), lists = ListFiles(), copies = Map<Text, Int>()
  for file in chosen { copies.increment(file.name) }
  for file in chosen.sorted_by(it => name_order(it.name)) {
    {
      if copies[file.name] > 1 {
        fail bad_file("Another of the chosen files has the same name.")
      }

      text = file.text else fail bad_file("It can’t be read as text.")
      match file.name.cut_last('.').1?.lower_ascii() else "" {
        "talon" => scripts[file.name] = talon.read_script(text)
        "talon-list" => lists[file.name] = talon.read_list(text)
        else => fail bad_file("It isn’t a .talon or .talon-list file.")
      }
    } catch e {
      report.left_out.push(Note { file: file.name, line: e.line, remark: e.reason })
    }
  }

  (scripts, lists)
}

fn name_order(name: Str) -> (Text, Text) { (unicode.name_key(name), name) }

fn bad_file(reason: Str) -> BadFile { BadFile { line: none, reason } }

// Returns a file's commands in each of its contexts, which are only made if there's one to go
// there.
fn commands_in(
  edit all: Vocabulary,
  edit known: KnownHeaders,
  file: Str,
  script: Script,
  edit report: Report,
) -> List<Wanted> {
  claim adds_only_contexts(old all, all)

  var taken = List<Wanted>()
  for block in script.blocks {
    line = block.first.number
    for list in block.lists() {
      if not all.lists.has(list) { report.needs.increment(list) }
    }

    command = read_command(all, block) catch e {
      report.left_out.push(Note { file, line, subject: block.first.text.trim(), remark: e.message })
      continue
    }

    taken.push(Wanted { line, command })
  }

  if taken.is_empty() { return [] }
  var ids = Set<Id>()
  for header in script.headers {
    _ = ids.add(headers.context_for(edit all, edit known, header))
  }

  ids.keys().flat_map(context => taken.map(it => Wanted {
    ..it,
    command: Command { ..it.command, context },
  }))
}

fn read_command(all: Vocabulary, block: Block) -> Command {
  command = Command { phrase: block.phrase(), action: block.action(), context: everywhere }
  all.check_command(command)
  command
}

// Returns the position in its file of each typed command that keeps its line. A line may have moved
// to an earlier file, so this looks ahead through them all, and makes their contexts in a copy.
fn find_staying(all: Vocabulary, from: Sources, scripts: Map<Text, Script>) -> Map<Id, Size> {
  var staying = Map<Id, Size>()
  if not from.stand_ins.any((_, source) => scripts.has(source.file)) { return staying }

  var trial = copy all, known = copy from.contexts, unshown = Report {}
  for file, script in scripts {
    wanted = commands_in(edit trial, edit known, file, script, edit unshown)
    written = wanted.map(it => Written.of(it.command))
    for id, at in matching.staying(earlier_in(all, from, file), written) { staying[id] = at }
  }

  staying
}

fn earlier_in(all: Vocabulary, from: Sources, file: Str) -> List<Earlier> {
  var earlier = List<Earlier>()
  for is_typed in [false, true] {
    for id, source in if is_typed { from.stand_ins } else { from.commands } {
      if source.file != file { continue }
      now = if all.commands.get(id) is some(command) { some(Written.of(command)) } else { none }
      earlier.push(Earlier { id, source, now, is_typed })
    }
  }

  earlier
}

fn replace_commands(
  edit all: Vocabulary,
  edit from: Sources,
  edit typed: StandIns,
  file: Text,
  wanted: [Wanted],
  edit report: Report,
) {
  claim spares_commands(old all, old from, all, from, [file])
    and identical(all.lists, (old all).lists)

  claim identical(from.stand_ins, (old from).stand_ins)
  claim every id: Id {
    if typed.has(id) { (old typed).has(id) }
  }

  earlier = earlier_in(all, from, file)
  written = wanted.map(it => Written.of(it.command))
  pairs = matching.pair(earlier, written)
  kept = update_commands(edit all, edit from, file, wanted, pairs)
  var matched = Set<Size>()
  for at, one in wanted {
    invariant spares_commands(old all, old from, all, from, [file])

    if kept.has(at) { continue }
    source = one.source(file)
    if typed.give(at, source) {
      _ = matched.add(at)
    } else {
      id = all.save_command(none, one.command)
      from.commands[id] = source
      report.added += 1
    }
  }

  report.tell_of_commands(all.contexts, earlier, written, pairs, matched)
}

// Updates or removes each of a file's earlier commands. Returns the positions in `wanted` that have
// kept a label.
fn update_commands(
  edit all: Vocabulary,
  edit from: Sources,
  file: Text,
  wanted: [Wanted],
  pairs: Map<Id, Size>,
) -> Set<Size> {
  claim spares_commands(old all, old from, all, from, [file])
    and identical(all.lists, (old all).lists)
  claim identical(from.stand_ins, (old from).stand_ins)

  var kept = Set<Size>(), gone = Set<Id>()
  for id in from.commands_from(file) {
    invariant spares_commands(old all, old from, all, from, [file])
    invariant every other in gone { (old from).has_command_from(other, [file]) }

    if pairs.get(id) is some(at) and all.commands.has(id) {
      all.commands[id] = wanted[at].command
      from.commands[id] = wanted[at].source(file)
      _ = kept.add(at)
    } else {
      _ = gone.add(id)
    }
  }

  drop_commands(edit all, edit from, gone)
  kept
}
