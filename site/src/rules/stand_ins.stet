// Hands out the commands that were made by hand, each to one line that would otherwise add a copy.
import ./contexts { Id }
import ./sources { CommandSource, Sources, Written, stands_elsewhere }
import ./vocabulary { Vocabulary }

// It lasts for one import.
pub type StandIns {
  // Those that keep their line, by its file and its position among that file's commands.
  staying: Map<(Text, Size), Id> = Map(),
  // The others that may take a line, with the oldest last.
  free: Map<Written, List<Id>> = Map(),
  given: Map<Id, CommandSource> = Map(),
}

pub spec fn StandIns.has(self, id: Id) -> Bool {
  @given.has(id)
    or (any _, other in @staying { other == id })
    or (any _, others in @free { others.has(id) })
}

// `files` are the ones being imported, and `staying` has the position of each command that keeps
// its line in one of them.
pub fn StandIns.new(
  all: Vocabulary,
  from: Sources,
  files: [Text],
  staying: Map<Id, Size>,
) -> StandIns {
  claim every id: Id {
    if result.has(id) { not stands_elsewhere(all, from, id, files) }
  }

  var typed = StandIns {}
  for id in all.commands.keys().sorted().reversed() {
    if from.commands.has(id) { continue }
    if from.line_of(all, id) is some(source) {
      if not files.has(source.file) { continue }
      if staying.get(id) is some(at) {
        typed.staying[(source.file, at)] = id
        continue
      }
    }

    typed.free.get_or_insert(Written.of(all.commands[id]), []).push(id)
  }

  typed
}

// Has a command stand for this line, and returns false if there's none to do so.
pub fn StandIns.give(edit self, at: Size, source: CommandSource) -> Bool {
  claim every other: Id {
    if @has(other) { (old self).has(other) }
  }

  id = @staying.get((source.file, at)) else @free.get(source.written)?.pop() else return false
  @given[id] = source
  true
}

// Records the lines that have been given out, in place of these files' earlier ones.
pub fn StandIns.record(self, edit from: Sources, files: [Text]) {
  claim identical(from, Sources { ..old from, stand_ins: from.stand_ins })
  claim every id, source in (old from).stand_ins {
    @has(id) or files.has(source.file) or from.stand_ins.get(id) == source
  }

  from.stand_ins.retain((id, source) => @given.has(id) or not files.has(source.file))
  for id, source in @given { from.stand_ins[id] = source }
}
