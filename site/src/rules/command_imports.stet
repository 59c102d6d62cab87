// Brings the commands of .talon files into a vocabulary.
import ./contexts { Id, everywhere }
import ./headers { Header, KnownHeaders, adds_only_contexts }
import ./matching { Plan, Wanted }
import ./report { Note, Report }
import ./sources {
  CommandSource, Sources, Written, spares_commands, spares_stand_ins, stands_elsewhere,
}
import ./stand_ins { StandIns }
import ./talon { Block, Script }
import ./vocabulary { Command, Vocabulary }

// Scripts by their files' names, in name order.
pub type Scripts = Map<Text, Script>

pub fn replace_commands(
  edit all: Vocabulary,
  edit from: Sources,
  scripts: Scripts,
  edit report: Report,
) {
  claim if succeeds {
    spares_commands(old all, old from, all, from, scripts.keys())
      and spares_stand_ins(old all, old from, from, scripts.keys())
      and identical(all.lists, (old all).lists)
  }

  names = scripts.keys()
  var files = Map<Text, CommandFile>()
  for name, script in scripts {
    invariant every done, _ in files { names.has(done) }

    files[name] = read_commands(all, name, script, edit report)
  }

  headers.forget_wrong_keys(edit from.contexts, all)
  var stand_ins = StandIns(all, from, names, find_staying(all, from, files))

  // Labels are given out a file at a time, to its contexts and then to its commands.
  for name, file in files {
    invariant spares_commands(old all, old from, all, from, names)
    invariant every id: Id {
      if stand_ins.has(id) { not stands_elsewhere(old all, old from, id, names) }
    }

    wanted = in_contexts(edit all, edit from.contexts, file)
    plan = matching.plan(all, from, name, wanted, edit stand_ins)
    report.tell_of_commands(all, plan)
    carry_out(edit all, edit from, name, plan)
  }

  report.tell_of_stand_ins(stand_ins.count())
  stand_ins.record(edit from, names)
}

// The lines of a file that can be imported. They're all in Everywhere, until its contexts are
// known.
data CommandFile { headers: List<Header>, lines: List<Wanted> }

fn read_commands(all: Vocabulary, file: Str, script: Script, edit report: Report) -> CommandFile {
  var lines = List<Wanted>()
  for block in script.blocks {
    line = block.first.number
    for list in block.lists() {
      if not all.lists.has(list) { report.needs.increment(list) }
    }

    command = read_command(all, block) catch e {
      report.left_out.push(Note { file, line, subject: block.first.text.trim(), remark: e.message })
      continue
    }

    lines.push(Wanted {
      source: CommandSource { file, line, written: Written.of(command) },
      command,
    })
  }

  CommandFile { headers: script.headers, lines }
}

fn read_command(all: Vocabulary, block: Block) -> Command {
  command = Command { phrase: block.phrase(), action: block.action(), context: everywhere }
  all.check_command(command)
  command
}

// Returns a file's lines in each of its contexts, which are only made if there's one to go there.
fn in_contexts(edit all: Vocabulary, edit known: KnownHeaders, file: CommandFile) -> List<Wanted> {
  claim adds_only_contexts(old all, all)

  if file.lines.is_empty() { return [] }
  var ids = Set<Id>()
  for header in file.headers {
    _ = ids.add(headers.context_for(edit all, edit known, header))
  }

  ids.keys().flat_map(context => file.lines.map(line => moved_to(line, context)))
}

fn moved_to(take line: Wanted, context: Id) -> Wanted {
  line.command.context = context
  line.source.written.context = context
  line
}

// An earlier file mustn't take a stand-in that keeps its line in a later one, so this looks ahead
// through them all. Their contexts are made in a copy, since it's too soon to give them labels.
fn find_staying(
  all: Vocabulary,
  from: Sources,
  files: Map<Text, CommandFile>,
) -> Map<Id, CommandSource> {
  var staying = Map<Id, CommandSource>()
  if not from.stand_ins.any((_, source) => files.has(source.file)) { return staying }

  var trial = copy all, known = copy from.contexts
  for name, file in files {
    wanted = in_contexts(edit trial, edit known, file)
    for id, line in matching.staying(all, from, name, wanted) { staying[id] = line }
  }

  staying
}

// Updates or removes each command that the file brought before, and then adds its new ones.
fn carry_out(edit all: Vocabulary, edit from: Sources, file: Text, plan: Plan) {
  claim spares_commands(old all, old from, all, from, [file])
    and identical(all.lists, (old all).lists)
  claim identical(from.stand_ins, (old from).stand_ins)

  var gone = Set<Id>()
  for id in from.commands_from(file) {
    invariant spares_commands(old all, old from, all, from, [file])
    invariant every other in gone { (old from).has_command_from(other, [file]) }

    if plan.fates.get(id) is some(:updated(_, _, next)) {
      all.commands[id] = next.command
      from.commands[id] = next.source
    } else {
      _ = gone.add(id)
    }
  }

  drop_commands(edit all, edit from, gone)
  for line in plan.added {
    invariant spares_commands(old all, old from, all, from, [file])

    id = all.save_command(none, line.command)
    from.commands[id] = line.source
  }
}

pub fn drop_commands(edit all: Vocabulary, edit from: Sources, gone: Set<Id>) {
  claim identical(all, Vocabulary { ..old all, commands: all.commands })
  claim identical(from, Sources { ..old from, commands: from.commands })
  claim every id: Id {
    if gone.has(id) {
      not all.commands.has(id) and not from.commands.has(id)
    } else {
      identical(all.commands.get(id), (old all).commands.get(id))
        and identical(from.commands.get(id), (old from).commands.get(id))
    }
  }

  all.commands.retain((id, _) => not gone.has(id))
  from.commands.retain((id, _) => not gone.has(id))
}
