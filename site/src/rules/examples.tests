import sim
import ./clashes
import ./helpers { add, add_list, desk }

// Both readings as their pieces, or "" if the command has no words with two.
fn both(said: Str) -> Text {
  var all = desk()
  add_list(edit all, "fruit", "apple\norange")
  add_list(edit all, "color", "orange\ngreen")
  add_list(edit all, "ones", "one\none one")
  id = add(edit all, said)
  found = two_readings(all, id) else return ""
  [found.whole, found.parts[0]].map(it => it.pieces.join("/")).sorted().join(" = ")
}

test "ways that differ only in their brackets aren't two readings" {
  expect both(`go [{number}] [{number}]`) == ""
  expect both("[please] [please] save") == ""
  expect both(`go ({number} one | one {number})`) == ""
  expect both(`[one] {number} [one]`) == ""
}

test "readings differ in an entry, in its list, in their order, or in whether one is taken" {
  expect both(`go ({number} two | one {number})`) == "go/one/two = go/one/two"
  expect both(`pick ({fruit} | {color})`) == "pick/orange = pick/orange"
  expect both(`{ones} {ones}`) == "one one/one = one/one one"
  expect both(`{ones} one {ones}`) == "one one/one/one = one/one/one one"
  expect both(`pick ({fruit} | apple)`) == "pick/apple = pick/apple"
}

test "a word that's in two lists has two readings, and their other words don't" {
  var all = Vocabulary()
  add_list(edit all, "fruit", "apple\norange")
  add_list(edit all, "color", "orange\ngreen")
  add(edit all, `pick ({fruit} | {color})`)
  found = clashes.find(all)
  expect found.map(it => it.whole.said()) == ["pick orange"] and others(all, found[0], 6) == []
}

test "a run of words that can be cut into entries in millions of ways isn't tried in each" {
  (words, slots) = ("one ".repeat(40), `{ones} `.repeat(30))
  said = "({words} {slots} up | {slots} {words} down)"
  expect sim.bytes_allocated(() => _ = both(said)) < 50_000_000
}

// The words of the first clash's example, and of up to six more.
fn worded(commands: [Str]) -> List<Text> {
  var all = desk()
  add_list(edit all, "ones", "one\none one")
  add_list(edit all, "way", "right\nwrite")
  for said in commands { add(edit all, said) }
  known = clashes.find(all).first_where(it => not it.is_internal()) else panic("there's no clash")
  ([copy known] + others(all, known, 6)).map(it => if it.kind.is_guess() {
    "{it.whole.said()}~{it.rival_said()}"
  } else {
    it.whole.said()
  })
}

expect worded([`tab {number}`, "tab (one | ten)"]) == ["tab one", "tab ten"]
expect worded([`go {number} up`, "go", `{number} up`]) == ["go one up", "go two up", "go ten up"]

expect worded(["pin | bat", "bin | pat"]) == ["pin~bin", "bat~pat"]

test "words that sound just the same each have a pair of their own" {
  expect worded([`go {way}`, "go rite"]) == ["go right~go rite", "go write~go rite"]
  expect worded(["go rite", "go (right | write)"]) == ["go rite~go right", "go rite~go write"]
}

test "a phrase that's two commands in two ways is one example" {
  expect worded(["go up now", "go [up]", "[up] now"]) == ["go up now"]
}

test "other examples are found without listing the ways to say a command" {
  (numbers, ones) = (`{number} `.repeat(30), `{ones} `.repeat(30))
  (commands, count) = each(
    ([Text("go {numbers}"), "go {numbers}"], 7),
    (["pin {numbers}", "bin {numbers}"], 7),
    // They have millions of beginnings in common, which all come to nothing.
    ([Text("go {numbers} up | stop"), "go {numbers} down | stop"], 1),
    (["go {numbers} up | pin", "go {numbers} down | bin"], 1),
    // One phrase has millions of readings.
    ([Text("go {ones}"), "go {"one ".repeat(45)}"], 1),
    (["pin {ones}", "bin {"one ".repeat(45)}"], 1),
  )
  expect worded([commands[0], commands[1]]).size == count
  expect sim.bytes_allocated(() => _ = worded([commands[0], commands[1]])) < 50_000_000
}

test "a command that plainly has one reading isn't walked" {
  var all = desk()
  add_list(
    edit all,
    "long",
    List.filled_by(500, n => "a{"b".repeat(n % 20)} c{"d".repeat(n / 20)}").join("\n"),
  )
  id = add(edit all, `go (up | down) {number} {long} [to {long}]`)
  expect sim.bytes_allocated(() => _ = two_readings(all, id)) < 1000
}
