// Decides which of a file's commands are the ones that it brought before.
import ./contexts { Id }
import ./sources { CommandSource, Written }

// `now` is none if it has been deleted on the page.
pub data Earlier { id: Id, source: CommandSource, now: Written? }

// What a command is known by.
type Identity = (Id, Text)

fn identity(written: Written) -> Identity { (written.context, written.phrase) }

// Returns the position in `wanted` of each earlier command that goes on.
pub fn pair(earlier: [Earlier], wanted: [Written]) -> Map<Id, Size> {
  var positions = Map<Identity, List<Size>>()
  for at, written in wanted { positions.get_or_insert(identity(written), []).push(at) }

  var seated = Map<Identity, List<(Int, Id)>>(), is_seated = Set<Id>()
  for round in Round.all {
    for one in earlier {
      known_by = one.identity_in(round) else continue
      room = (positions.get(known_by) else continue).size
      edit taken = seated.get_or_insert(known_by, [])
      if taken.size < room and is_seated.add(one.id) { taken.push((one.source.line, one.id)) }
    }
  }

  var pairs = Map<Id, Size>()
  for known_by, taken in seated {
    for at, (_, id) in taken.sorted() { pairs[id] = positions[known_by][at] }
  }

  pairs
}

// Commands that still have their file's phrase and context go first, so that an edit to one can't
// cost another its label. An edited one is known by what it is now, or else by what it was.
type Round = untouched | as_it_is | as_it_was

fn Earlier.identity_in(self, round: Round) -> Identity? {
  was = identity(@source.written)
  now = @now.map(written => identity(written))
  match round {
    :untouched => if now == was { now } else { none }
    :as_it_is => now
    :as_it_was => was
  }
}
