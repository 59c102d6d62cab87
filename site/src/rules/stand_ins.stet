// A stand-in is a command that no file brought, but that stands for a file's line, which would
// otherwise add a copy of it. This hands them out, each to one line.
import ./contexts { Id }
import ./sources { CommandSource, Sources, Written, stands_elsewhere }
import ./vocabulary { Vocabulary }

// It lasts for one import.
pub type StandIns {
  // Those that keep the line that they had, with where it is now.
  pub readonly staying: Map<Id, CommandSource> = Map(),
  // The other commands that may take a line, with the oldest last.
  free: Map<Written, List<Id>> = Map(),
  // Those of them that have taken one.
  given: Map<Id, CommandSource> = Map(),
}

pub spec fn StandIns.has(self, id: Id) -> Bool {
  @staying.has(id) or @given.has(id) or any _, others in @free { others.has(id) }
}

// `files` are the ones being imported, and `staying` has each stand-in that keeps its line in one.
pub fn StandIns.new(
  all: Vocabulary,
  from: Sources,
  files: [Text],
  staying: Map<Id, CommandSource>,
) -> StandIns {
  claim every id: Id {
    if result.has(id) { not stands_elsewhere(all, from, id, files) }
  }

  var stand_ins = StandIns {}
  for id in all.commands.keys().sorted().reversed() {
    if from.commands.has(id) { continue }
    if from.line_of(all, id) is some(source) {
      if not files.has(source.file) { continue }
      if staying.get(id) is some(line) {
        stand_ins.staying[id] = line
        continue
      }
    }

    stand_ins.free.get_or_insert(Written.of(all.commands[id]), []).push(id)
  }

  stand_ins
}

// Has a free command stand for this line, and returns false if there's none to do so.
pub fn StandIns.give(edit self, line: CommandSource) -> Bool {
  claim every other: Id {
    if @has(other) { (old self).has(other) }
  }

  id = @free.get(line.written)?.pop() else return false
  @given[id] = line
  true
}

// How many of these files' lines have a stand-in.
pub fn StandIns.count(self) -> Int { @staying.size + @given.size }

// Records their lines, in place of these files' earlier ones.
pub fn StandIns.record(self, edit from: Sources, files: [Text]) {
  claim identical(from, Sources { ..old from, stand_ins: from.stand_ins })
  claim every id, source in (old from).stand_ins {
    @has(id) or files.has(source.file) or from.stand_ins.get(id) == source
  }

  from.stand_ins.retain(
    (id, source) => @staying.has(id) or @given.has(id) or not files.has(source.file)
  )
  for id, line in @staying { from.stand_ins[id] = line }
  for id, line in @given { from.stand_ins[id] = line }
}
