import ./clashes
import ./contexts { everywhere }
import ./helpers { add, browser, desk, editor, meeting, python }

// It has a duplicate, a guess, and a chain whose two parts are one command.
fn crowded() -> Vocabulary {
  var all = desk()
  add(edit all, "up")
  add(edit all, "up up", python)
  add(edit all, "pop", browser)
  add(edit all, "bop")
  add(edit all, "pop", meeting)
  all
}

fn kinds_within(context: Id) -> Text {
  within(crowded(), clashes.find(crowded()), context).map(it => it.kind.name).join(" ")
}

test kinds_within {
  everywhere => "duplicate chain sound_alike sound_alike"
  editor     => "chain"
  python     => "chain"
  browser    => "duplicate sound_alike"
  meeting    => "duplicate sound_alike"
}

test "a clash counts once for each of its commands, even one that's in it twice" {
  all = crowded()
  tallies = tally_by_command(clashes.find(all))
  expect all.commands.keys().map(id => tallies[id].summary())
    == ["1 clash", "1 clash", "1 clash, 1 guess", "No clashes, 2 guesses", "1 clash, 1 guess"]
}
