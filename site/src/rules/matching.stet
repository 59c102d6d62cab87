// Decides which of a file's commands are the ones that it brought before.
import ./contexts { Id }
import ./sources { CommandSource, Written }

// `now` is none if it has been deleted on the page. A typed one was made by hand, and matched with
// its line.
pub data Earlier { id: Id, source: CommandSource, now: Written?, is_typed: Bool }

// What a command is known by.
type Identity = (Id, Text)

fn identity(written: Written) -> Identity { (written.context, written.phrase) }

// Returns the position in `wanted` of each typed command whose line is still there, action and all.
// Copies of a line match in order, whether they were typed or imported.
pub fn staying(earlier: [Earlier], wanted: [Written]) -> Map<Id, Size> {
  var copies = Map<Written, List<Size>>(), pairs = Map<Id, Size>()
  for at, written in reverse wanted { copies.get_or_insert(written, []).push(at) }
  for one in earlier.sorted_by(it => it.source.line) {
    at = copies.get(one.source.written)?.pop() else continue
    if one.is_typed and one.now == one.source.written { pairs[one.id] = at }
  }

  pairs
}

// Returns the position in `wanted` of each earlier command whose line goes on. A typed one that
// isn't staying still holds its place in the order, so that the repeats below it keep theirs.
pub fn pair(earlier: [Earlier], wanted: [Written]) -> Map<Id, Size> {
  var pairs = staying(earlier, wanted), positions = Map<Identity, List<Size>>()
  held = Set.of(pairs.values())
  for at, written in wanted {
    if not held.has(at) { positions.get_or_insert(identity(written), []).push(at) }
  }

  var seated = Map<Identity, List<(Int, Id)>>(), is_seated = Set.of(pairs.keys())
  for round in Round.all {
    for one in earlier {
      known_by = one.identity_in(round) else continue
      room = (positions.get(known_by) else continue).size
      edit taken = seated.get_or_insert(known_by, [])
      if taken.size < room and is_seated.add(one.id) { taken.push((one.source.line, one.id)) }
    }
  }

  for known_by, taken in seated {
    for at, (_, id) in taken.sorted() { pairs[id] = positions[known_by][at] }
  }

  pairs
}

// Commands that still have their file's phrase and context go first, so that an edit to one can't
// cost another its label. An edited one is known by what it is now, or else by what it was. A
// typed one has no label at stake, so it goes last.
type Round = untouched | as_it_is | as_it_was | typed

fn Earlier.identity_in(self, round: Round) -> Identity? {
  if @is_typed != (round == :typed) { return none }
  was = identity(@source.written)
  now = @now.map(written => identity(written))
  match round {
    :untouched => if now == was { now } else { none }
    :as_it_is => now
    :as_it_was | :typed => was
  }
}
