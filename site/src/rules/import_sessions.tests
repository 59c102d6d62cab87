// Random imports among random edits, each held to the rules that an import has to keep.
import json
import random { Rng }
import ./clashes
import ./contexts { Context, Id, everywhere }
import ./helpers { add, add_list, command, file }
import ./importing { Chosen }
import ./register { Register }
import ./report { Report }
import ./sources { CommandSource }
import ./vocabulary { Vocabulary }
import ./word_lists

// Each phrase as a file has it, and as the register should. It's empty if it can't be imported.
const phrases: List<(Text, Text)> = [
  ("go", "go"), ("Go", "go"), ("^stop", "^stop"), ("go air", "go air"), ("go <user.x>", `go {x}`),
  (`{user.y} <z>`, `{y} {z}`), ("go+", ""), ("tab 2", ""),
]

const headers: List<Text> = [
  "app: a", "app: b", "app: A", "os: a", "code.language: c", "tag: d", "not tag: d",
]

fn one_of<T: Copy + Owned>(edit rng: Rng, choices: [T]) -> T { choices[rng.below(choices.size)] }

fn list_name(edit rng: Rng) -> Text { one_of(edit rng, ["x", "y", "z"]) }

fn entries(edit rng: Rng) -> Text { one_of(edit rng, ["air", "air\nbat", "bat\nair", "air: a"]) }

// A file, and the phrase and action on each line that begins a command.
data Drawn { chosen: Chosen, commands: Map<Int, (Text, Text)> = Map() }

fn draw_file(edit rng: Rng) -> Drawn {
  name = rng.below(4)
  if rng.below(2) == 0 {
    lines = "list: user.{list_name(edit rng)} / - / {entries(edit rng)}"
    return Drawn { chosen: file("{name}.talon-list", lines) }
  }

  var lines = List.filled_by(rng.below(3), _ => one_of(edit rng, headers)) + ["-"]
  var commands = Map<Int, (Text, Text)>()
  for _ in 0..rng.below(6) {
    lines.extend(
      one_of(edit rng, ["", "", "# go: x", "tag(): t", "key(a):\n  go: x"])
        .lines()
        .map(it => Text(it))
    )
    (written, said) = one_of(edit rng, phrases)
    is_long = rng.below(3) == 0
    commands[lines.size + 1] = (said, if is_long { "p\nq" } else { "p" })
    lines.push("{written}: p")
    if is_long { lines.push("  q") }
  }

  Drawn { chosen: file("{name}.talon", lines.join("\n")), commands }
}

fn edit_by_hand(edit all: Vocabulary, edit rng: Rng) {
  context = one_of(edit rng, all.contexts.keys())
  id = if all.commands.is_empty() { none } else { some(one_of(edit rng, all.commands.keys())) }
  list = all.lists.get(list_name(edit rng))?.id
  said = one_of(edit rng, phrases).1
  match rng.below(8) {
    0 => add(edit all, said, context)
    1 | 2 => all.save_command(id, command(said, context, "p"))
    3 => all.remove_command(id else return)
    4 => all.save_list(list, list_name(edit rng), word_lists.read_entries(entries(edit rng)))
    5 => all.remove_list(list else return)
    6 => all.save_context(context, Context {
      name: one_of(edit rng, ["a", "b", "e"]),
      parent: everywhere,
    })
    else => all.remove_context(context)
  }
}

fn shown_lines(mine: Register) -> Map<Id, CommandSource> {
  var lines = Map<Id, CommandSource>()
  for id, _ in mine.vocabulary.commands {
    lines[id] = mine.sources.line_of(mine.vocabulary, id) else continue
  }

  lines
}

fn expect_accounted(now: Register, report: Report, drawn: Drawn) {
  name = drawn.chosen.name
  left_out = report.left_out.filter(note => note.file == name)
  if not report.files.has(name) {
    expect not left_out.is_empty()
    return
  }

  brought = shown_lines(now).filter((_, source) => source.file == name)
  expect brought.all((_, source) => drawn.commands.has(source.line))
  for line, (said, action) in drawn.commands {
    ids = brought.keys().filter(id => brought[id].line == line)
    expect ids.is_empty() == left_out.any(note => note.line == line)
    for id in ids {
      found = now.vocabulary.commands[id]
      expect found.phrase.text() == said and found.action == action
    }
  }
}

fn expect_others_alone(was: Register, now: Register, taken: [Text]) {
  for id, kept in was.vocabulary.commands {
    if taken.has(was.sources.commands.get(id)?.file else "") { continue }
    expect now.vocabulary.commands.get(id) == kept
    expect now.sources.commands.get(id) == was.sources.commands.get(id)
  }

  for name, kept in was.vocabulary.lists {
    if taken.has(was.sources.lists.get(kept.id)?.file else "") { continue }
    expect now.vocabulary.lists.get(name) == kept
  }

  // A context only learns what it stands for, the first time that a header leads to it.
  for id, kept in was.vocabulary.contexts {
    after = now.vocabulary.contexts[id]
    expect kept == if kept.origins.is_empty() { Context { ..after, origins: [] } } else { after }
  }
}

fn expect_true_report(was: Register, now: Register, report: Report) {
  (before, after) = (was.vocabulary.commands, now.vocabulary.commands)
  expect report.added == after.count((id, _) => not before.has(id))
  expect report.removed.size == before.count((id, _) => not after.has(id))
  expect report.changed == before.count((id, it) => after.has(id) and after[id] != it)
  expect report.added + report.changed + report.unchanged
    == shown_lines(now).count((_, source) => report.files.has(source.file))
  expect report.ended_marks == was.marks.count(key => not now.marks.has(key))
}

// Returns the report of each import.
fn run_session(seed: u64) -> List<Report> {
  var rng = random.new(seed), mine = Register(), reports = List<Report>()
  var drawn = List<Drawn>()
  for _ in 0..6 {
    if rng.below(3) > 0 {
      drawn = List.filled_by(1 + rng.below(6), _ => draw_file(edit rng))
    }

    was = copy mine
    report = mine.import_files(drawn.map(it => copy it.chosen))
    for one in drawn { expect_accounted(mine, report, one) }
    expect_others_alone(was, mine, report.files)
    expect_true_report(was, mine, report)
    expect register.read(json.encode(mine)) == mine

    for found in clashes.find(mine.vocabulary) { mine.set_deliberate(found.key(), true) }
    once = json.encode(mine)
    again = mine.import_files(drawn.reversed().map(it => copy it.chosen))
    expect json.encode(mine) == once and again.lost_edits.is_empty()

    for _ in 0..rng.below(4) {
      var all = copy mine.vocabulary
      edit_by_hand(edit all, edit rng) catch _ { continue }
      mine.set_vocabulary(all)
    }

    reports.push(report)
  }

  reports
}

test "an import accounts for every command, leaves the rest alone, and does nothing the second time" (
  seed: u64,
) {
  _ = run_session(seed)
}

test "the random sessions meet each thing that an import can do" {
  reports = List.filled_by(120, seed => run_session(u64(seed))).flat_map(it => copy it)
  expect reports.count(it => it.changed > 0) > 10 and reports.count(it => it.ended_marks > 0) > 10
  expect reports.count(it => not it.lost_edits.is_empty()) > 10
  expect reports.count(it => it.lists.any(note => note.remark.starts_with("Takes"))) > 10
  for reason in ["You’ve made", "The word list", "Its list is called", "Another of"] {
    expect reports.count(it => it.left_out.any(note => note.remark.starts_with(reason))) > 3
  }
}

// These sessions have so few different commands that the person's own can often stand for a line.
fn draw_script(edit rng: Rng, name: Str) -> Chosen {
  header = one_of(edit rng, ["-", "-", "app: a / -", "app: a / app: b / -"])
  lines = List.filled_by(rng.below(5), _ => one_of(edit rng, ["go: p", "go: q", "stop: p", "#"]))
  file(name, ([header] + lines).join(" / "))
}

fn type_by_hand(edit mine: Register, edit rng: Rng) {
  var all = copy mine.vocabulary
  context = one_of(edit rng, all.contexts.keys())
  said: Text = one_of(edit rng, ["go", "stop"])
  action: Text = one_of(edit rng, ["p", "q"])
  typed = command(said, context, action)
  id = if all.commands.is_empty() { none } else { some(one_of(edit rng, all.commands.keys())) }
  match rng.below(8) {
    0 => return mine.remove_file(one_of(edit rng, ["0.talon", "1.talon", "2.talon"]))
    1 => all.remove_command(id else return)
    2 => all.save_command(id, typed)
    3 if context != everywhere => all.remove_context(context)
    else => all.save_command(none, typed)
  }

  mine.set_vocabulary(all)
}

// Each command that shows one of these files, with its line.
fn from_files(mine: Register, files: [Text]) -> List<Text> {
  all = mine.vocabulary
  shown_lines(mine)
    .filter((_, source) => files.has(source.file))
    .map((id, source) => {
      it = all.commands[id]
      "{source.file} {source.line} {contexts.path(all.contexts, it.context)} {it.phrase}: {it.action}"
    })
    .sorted()
}

fn expect_fair_stand_ins(was: Register, now: Register, report: Report) {
  (before, after, commands) = (shown_lines(was), shown_lines(now), now.vocabulary.commands)
  typed = was.vocabulary.commands.keys().filter(id => not was.sources.commands.has(id))
  added = commands.keys().filter(id => not was.vocabulary.commands.has(id))
  for id in typed {
    if before.get(id) is some(line) and not report.files.has(line.file) {
      expect after.get(id) == line
    }

    if not after.has(id) {
      expect not added.any(other => commands[other] == commands[id])
    }
  }

  // Of those that had no line, the older gets the earlier, and ahead of any copy that's added.
  free = typed.filter(id => not before.has(id))
  for older in free {
    for newer in free + added {
      if newer <= older or commands[newer] != commands[older] or not after.has(newer) { continue }
      expect (after[older].file, after[older].line) < (after[newer].file, after[newer].line)
    }
  }

  expect report.stand_ins == typed.count(id => report.files.has(after.get(id)?.file else ""))
  expect was.marks.all(key => now.marks.has(key) or key.commands.any(id => not typed.has(id)))
}

// Returns the report of each import.
fn run_stand_in_session(seed: u64) -> List<Report> {
  var rng = random.new(seed), mine = Register(), reports = List<Report>()
  var on_disk = List.filled_by(3, n => draw_script(edit rng, "{n}.talon"))
  for _ in 0..6 {
    for _ in 0..rng.below(6) { type_by_hand(edit mine, edit rng) }
    for found in clashes.find(mine.vocabulary) { mine.set_deliberate(found.key(), true) }
    for edit one in on_disk {
      if rng.below(2) == 0 { one = draw_script(edit rng, copy one.name) }
    }

    chosen = on_disk.filter(_ => rng.below(3) > 0)
    was = copy mine
    report = mine.import_files(chosen)
    expect_others_alone(was, mine, report.files)
    expect_true_report(was, mine, report)
    expect_fair_stand_ins(was, mine, report)
    expect register.read(json.encode(mine)) == mine

    // Each line has a command of its own, just as if nothing had been typed, so no clash is lost.
    var untyped = Register()
    untyped.import_files(chosen)
    expect from_files(mine, report.files) == from_files(untyped, report.files)

    once = json.encode(mine)
    again = mine.import_files(chosen.reversed())
    expect json.encode(mine) == once
      and again.lost_edits.is_empty()
      and again.stand_ins == report.stand_ins
    reports.push(report)
  }

  reports
}

test "stand-ins take the place of copies, and lose nothing by it" (seed: u64) {
  _ = run_stand_in_session(seed)
}

test "stand-ins meet each thing that an import can do" {
  reports = List
    .filled_by(60, seed => run_stand_in_session(u64(seed)))
    .flat_map(session => session.filter(it => it.stand_ins > 0))
  expect reports.count(it => it.stand_ins > 1) > 10 and reports.count(it => it.added > 0) > 10
  expect reports.count(it => it.changed > 0) > 10 and reports.count(it => it.ended_marks > 0) > 10
  expect reports.count(it => not it.lost_edits.is_empty()) > 10
}
