// Matches a file's lines with the commands that it had before, and so plans what importing it does.
import ./contexts { Id }
import ./sources { CommandSource, Sources, Written }
import ./stand_ins { StandIns }
import ./vocabulary { Command, Vocabulary }

// One of a file's lines, in one of its contexts.
pub data Wanted { source: CommandSource, command: Command }

// What becomes of a command that a file had before. `was` is its line at the last import, and `now`
// is the command as the page has it. One that comes back had been deleted on the page.
pub type Fate =
  | updated(was: CommandSource, now: Written, next: Wanted)
  | removed(was: CommandSource, now: Written)
  | comes_back(was: CommandSource)

// A line that has a stand-in changes no command, so it isn't here.
pub data Plan { fates: Map<Id, Fate>, added: List<Wanted> }

pub fn plan(
  all: Vocabulary,
  from: Sources,
  file: Str,
  wanted: [Wanted],
  edit stand_ins: StandIns,
) -> Plan {
  claim every id: Id {
    if stand_ins.has(id) { (old stand_ins).has(id) }
  }

  // The stand-ins that are staying are settled already, and so are their lines.
  before = earlier_in(all, from, file)
  held = Set.of(before.filter_map(one => stand_ins.staying.get(one.id).map(line => copy line)))
  earlier = before.filter(one => not stand_ins.staying.has(one.id))
  lines = wanted.filter(line => not held.has(line.source))

  // Each other line updates a command that the file brought, or gets a stand-in, or is added.
  pairs = pair(earlier, lines)
  updating = Set.of(earlier.filter(one => one.is_updatable()).filter_map(one => pairs.get(one.id)))
  var added = Set<Size>()
  for at, line in lines {
    if not updating.has(at) and not stand_ins.give(line.source) { _ = added.add(at) }
  }

  Plan {
    fates: fates(all, earlier, lines, pairs, added),
    added: added.keys().map(at => copy lines[at]),
  }
}

// `pairs` and `added` have positions in `lines`.
fn fates(
  all: Vocabulary,
  earlier: [Earlier],
  lines: [Wanted],
  pairs: Map<Id, Size>,
  added: Set<Size>,
) -> Map<Id, Fate> {
  paired = Set.of(pairs.values())
  new_phrases = Set.of(
    added.keys().filter(at => not paired.has(at)).map(at => copy lines[at].source.written.phrase)
  )
  var found = Map<Id, Fate>()
  for one in earlier {
    was = one.source.written
    found[one.id] = match (one.now, pairs.get(one.id)) {
      (some(_), _) if one.role == :stand_in => continue
      (some(now), some(at)) => :updated(one.source, now, lines[at])
      (some(now), none) => :removed(one.source, now)
      (none, some(at)) if added.has(at) => :comes_back(one.source)
      // One that was deleted along with its context comes back in a new one, so it has no pair.
      (none, _) if not all.contexts.has(was.context) and new_phrases.has(was.phrase) =>
        :comes_back(one.source)
      (none, _) => continue
    }
  }

  found
}

// A command that a file's line had at the last import. `now` is none if it has been deleted since.
data Earlier { id: Id, role: Role, source: CommandSource, now: Written? }

type Role = brought | stand_in

fn earlier_in(all: Vocabulary, from: Sources, file: Str) -> List<Earlier> {
  recorded(all, from.commands, file, :brought) + recorded(all, from.stand_ins, file, :stand_in)
}

fn recorded(
  all: Vocabulary,
  sources: Map<Id, CommandSource>,
  file: Str,
  role: Role,
) -> List<Earlier> {
  sources.filter_map((id, source) => {
    if source.file != file { return none }
    now = if all.commands.get(id) is some(command) { some(Written.of(command)) } else { none }
    Earlier { id, role, source, now }
  })
}

fn Earlier.is_updatable(self) -> Bool { @role == :brought and @now is not none }

// Returns the line of each stand-in whose own is still in the file, action and all. Copies of a
// line match in order, whether they were brought or had stand-ins.
pub fn staying(
  all: Vocabulary,
  from: Sources,
  file: Str,
  wanted: [Wanted],
) -> Map<Id, CommandSource> {
  var copies = Map<Written, List<Size>>(), found = Map<Id, CommandSource>()
  for at, line in reverse wanted { copies.get_or_insert(line.source.written, []).push(at) }
  for one in earlier_in(all, from, file).sorted_by(it => it.source.line) {
    at = copies.get(one.source.written)?.pop() else continue
    if one.role == :stand_in and one.now == one.source.written { found[one.id] = wanted[at].source }
  }

  found
}

// What a command is known by.
type Identity = (Id, Text)

fn identity(written: Written) -> Identity { (written.context, written.phrase) }

// Returns the position in `lines` of each earlier command whose line goes on. A stand-in that has
// lost its line still holds its place in the order, so that the repeats below it keep theirs.
fn pair(earlier: [Earlier], lines: [Wanted]) -> Map<Id, Size> {
  var positions = Map<Identity, List<Size>>()
  for at, line in lines {
    positions.get_or_insert(identity(line.source.written), []).push(at)
  }

  var seated = Map<Identity, List<(Int, Id)>>(), is_seated = Set<Id>()
  for round in Round.all {
    for one in earlier {
      known_by = one.identity_in(round) else continue
      room = (positions.get(known_by) else continue).size
      edit taken = seated.get_or_insert(known_by, [])
      if taken.size < room and is_seated.add(one.id) { taken.push((one.source.line, one.id)) }
    }
  }

  var pairs = Map<Id, Size>()
  for known_by, taken in seated {
    for at, (_, id) in taken.sorted() { pairs[id] = positions[known_by][at] }
  }

  pairs
}

// Commands that still have their file's phrase and context go first, so that an edit to one can't
// cost another its label. An edited one is known by what it is now, or else by what it was. A
// stand-in has no label at stake, so it goes last.
type Round = untouched | as_it_is | as_it_was | stand_ins

fn Earlier.identity_in(self, round: Round) -> Identity? {
  if (@role == :stand_in) != (round == :stand_ins) { return none }
  was = identity(@source.written)
  now = @now.map(written => identity(written))
  match round {
    :untouched => if now == was { now } else { none }
    :as_it_is => now
    :as_it_was | :stand_ins => was
  }
}
