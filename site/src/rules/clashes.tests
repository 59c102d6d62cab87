import sim
import ./contexts { everywhere }
import ./helpers { add, add_list, browser, crowd, desk, editor, meeting, python }

// Each clash as its pieces, with "/" between them and " + " between two commands in a row.
fn report(commands: [(Str, Id)]) -> List<Text> {
  var all = desk()
  add_list(edit all, "teen", "ten one\nten two")
  for (said, context) in commands { add(edit all, said, context) }
  find(all).map(found => {
    parts = found.parts.map(part => part.pieces.join("/")).join(" + ")
    "{found.kind.name}: {found.whole.pieces.join("/")} = {parts}"
  })
}

expect report([]) == []
expect report([("close tab", editor), ("close tab", browser)]) == []
expect report([("close tab", python), ("close tab", browser)]) == []
expect report([("close", python), ("Close", everywhere)]) == ["duplicate: close = close"]
expect report([("mute", meeting), ("mute", browser)]) == ["duplicate: mute = mute"]
expect report([("go [up] [up]", editor)]) == []

test "slots clash with words and with other slots, wherever their edges fall" {
  expect report([(`tab {number}`, editor), ("tab two", editor)]) == ["duplicate: tab/two = tab/two"]
  expect report([(`go {teen}`, editor), (`go {number} two`, editor)])
    == ["duplicate: go/ten two = go/ten/two"]
}

test "a chain needs all three of its commands to be active at once" {
  expect report([("save all", everywhere), ("save", editor), ("all", python)])
    == ["chain: save/all = save + all"]
  expect report([("save all", everywhere), ("save", editor), ("all", browser)]) == []
}

test "a chain can use one command twice, or split an entry" {
  expect report([("up up", editor), ("up", editor)]) == ["chain: up/up = up + up"]
  expect report([(`go {teen}`, editor), ("go ten", editor), (`{number}`, editor)])
    == ["chain: go/ten one = go/ten + one"]
}

test "an anchor rules out just the chains that would have a command on that side of it" {
  chain: List<Text> = ["chain: go/home = go + home"]
  for (first, second, whole, expected) in [
    ("go", "home", "go home", copy chain),
    ("go", "^home", "go home", []),
    ("go$", "home", "go home", []),
    ("go", "^house | home", "go home", []),
    ("^go", "home$", "^go home$", copy chain),
  ] {
    expect report([(first, editor), (second, editor), (whole, editor)]) == expected
  }

  expect report([("^home$", editor), ("home", editor)]) == ["duplicate: home = home"]
}

test "phrases with more expansions than could be listed are still compared" {
  many = `{number} `.repeat(30)
  found = report([("{many} ten", editor), ("two {many}", editor)])
  expect found == ["duplicate: two/{"one/".repeat(29)}ten = two/{"one/".repeat(29)}ten"]
}

test "phrases that sound the same, or nearly, are guessed at" {
  expect report([("go right", editor), ("go write", editor)])
    == ["sound_alike: go/right = go/write"]
  expect report([("check out", editor), ("checkout", editor)])
    == ["sound_alike: check/out = checkout"]
  expect report([(`tab {number}`, editor), ("tab too", python)])
    == ["sound_alike: tab/two = tab/too"]
  expect report([("pop", editor), ("bop", editor)]) == ["sound_alike: pop = bop"]
  expect report([("line", editor), ("lines", editor)]) == ["sound_alike: line = lines"]
}

test "there's no guess about two slips, or about commands that are never together" {
  expect report([("pop", editor), ("bob", editor)]) == []
  expect report([("right", editor), ("write", browser)]) == []
}

test "a guess prefers an example that sounds just the same, and gives way to a duplicate" {
  expect report([("pin | go right", editor), ("bin | go write", editor)])
    == ["sound_alike: go/right = go/write"]
  expect report([("right | go on", editor), ("write | go on", editor)])
    == ["duplicate: go/on = go/on"]
}

test "applications that have the same phrases each get their own clashes, and no more" {
  all = crowd(60, group: "app")
  found = find(all)
  expect found.size == 240
  for app in all.contexts.keys()[1..] {
    expect found.filter(it => it.situation.has(app)).map(it => it.whole.said())
      == ["tab close", "tab next", "go back", "find next"]
  }
}

// This counts all that's allocated, even if it's soon freed. Trying every mix took over 600 MB.
test "phrases aren't tried in every mix of three applications" {
  var all = crowd(60, group: "app")
  expect sim.bytes_allocated(() => _ = find(all)) < 20_000_000

  id = add(edit all, "close", all.contexts.keys()[1])
  others = Index.without(all, id)
  expect sim.bytes_allocated(() => _ = involving(all, id, others)) < 200_000
}

// There are a million chains, or hundreds of thousands of pairs, of which it needs only a few.
test "the search stops at its limit, whatever kind of clash there are too many of" {
  all = match each(Kind.duplicate, Kind.chain, Kind.sound_alike) {
    :duplicate => crowd(1000, "go")
    :chain => crowd(100, "go,go go")
    :sound_alike => {
      var alike = Vocabulary()
      for n in 0..900 {
        add(edit alike, "p{"p".repeat(n / 30)}op{"p".repeat(n % 30)}")
      }

      alike
    }
  }

  expect sim.bytes_allocated(() => expect find(all, limit: 10_000) fails TooMany {}) < 50_000_000
}

test "chains that anchors rule out don't count toward the limit, and aren't tried" {
  all = crowd(100, each("^go,go go", "go$,go go"))
  expect sim.bytes_allocated(() => expect find(all, limit: 9900).size == 9900) < 50_000_000
}

test "a clash counts once, however many ways its commands meet" {
  expect find(crowd(10, "go [up] [on] [now] (pin | bin)"), limit: 45).size == 45
}
