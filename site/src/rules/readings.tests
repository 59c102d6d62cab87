import ./helpers { add, add_list, desk }

fn expanded(said: Str, action: Str, limit: Size = 99) -> List<Text> {
  var all = desk()
  add_list(edit all, "brace", "open: \{number}")
  id = add(edit all, said, action: action)
  found = expand(all, id, limit)
  expect found.all(reading => reading.is_valid(all))
  expect found.size == min(count(all, all.commands[id].phrase), limit)
  found.map(reading => "{reading.said()}={reading.action(all)}")
}

expect expanded(`tab [{number}]`, `ctrl-{number}`)
  == ["tab=ctrl-", "tab one=ctrl-1", "tab two=ctrl-2", "tab ten=ctrl-10"]

expect expanded(`{number} to {number}`, `{number 2}<{number}`, limit: 4)
  == ["one to one=1<1", "one to two=2<1", "one to ten=10<1", "two to one=1<2"]

// Other braces stay as they are, and a value isn't filled in again.
expect expanded(`if {number}`, `if x { {number} } {y} {`, limit: 1) == [`if one=if x { 1 } {y} {`]
expect expanded(`{number}`, `{number +1}{number 0}`, limit: 1) == [`one={number +1}{number 0}`]
expect expanded(`{brace} {number}`, `{brace}`, limit: 1) == [`open one={number}`]

test "a count that would overflow stops at a billion" {
  expect count(desk(), phrase.parse(`{number} `.repeat(100))) == countless
}
