import sim
import ./helpers { add, add_list, desk }

// Both readings as their pieces, or "" if the command has no words with two.
fn both(said: Str) -> Text {
  var all = desk()
  add_list(edit all, "fruit", "apple\norange")
  add_list(edit all, "color", "orange\ngreen")
  add_list(edit all, "ones", "one\none one")
  id = add(edit all, said)
  found = two_readings(all, id) else return ""
  [found.whole, found.parts[0]].map(it => it.pieces.join("/")).sorted().join(" = ")
}

test "ways that differ only in their brackets aren't two readings" {
  expect both(`go [{number}] [{number}]`) == ""
  expect both("[please] [please] save") == ""
  expect both(`go ({number} one | one {number})`) == ""
  expect both(`[one] {number} [one]`) == ""
}

test "readings differ in an entry, in its list, in their order, or in whether one is taken" {
  expect both(`go ({number} two | one {number})`) == "go/one/two = go/one/two"
  expect both(`pick ({fruit} | {color})`) == "pick/orange = pick/orange"
  expect both(`{ones} {ones}`) == "one one/one = one/one one"
  expect both(`pick ({fruit} | apple)`) == "pick/apple = pick/apple"
}

test "a run of words that can be cut into entries in millions of ways isn't tried in each" {
  (words, slots) = ("one ".repeat(40), `{ones} `.repeat(30))
  said = "({words} {slots} up | {slots} {words} down)"
  expect sim.bytes_allocated(() => _ = both(said)) < 50_000_000
}
