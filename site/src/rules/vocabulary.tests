import ./helpers { add, add_list, browser, command, desk, editor, python }
import ./readings

test "a command needs its lists and its context" {
  var all = desk()
  expect add(edit all, `go {color}`) fails Refusal {
    message: "There’s no word list called “color”.",
  }

  expect add(edit all, "go", 99) fails Refusal { message: "That context has been deleted." }
  expect all.save_command(99, command("go")) fails Refusal {
    message: "That command has been deleted.",
  }

  expect all == desk()
}

test "an id is never given out twice" {
  var all = desk()
  first = add(edit all, "go")
  all.remove_command(first)
  expect add(edit all, "go") > first
}

test "a context can't go inside itself, or share its name with a neighbor" {
  var all = desk()
  expect all.save_context(editor, Context { name: "Editor", parent: python }) fails Refusal {
    message: "A context can’t be inside itself.",
  }

  expect all.save_context(everywhere, Context { name: "All", parent: editor }) fails Refusal { .. }
  expect all.save_context(none, Context { name: "editor", parent: everywhere }) fails Refusal {
    message: "“Editor” is already in Everywhere.",
  }

  expect all.save_context(python, Context { name: "Editor", parent: browser }) == python
}

test "deleting a context deletes what's inside it, and nothing else" {
  var all = desk()
  add(edit all, "deaf", python)
  kept = add(edit all, "reload", browser)
  all.remove_context(editor)
  expect all.commands.keys() == [kept]
  expect all.contexts.values().map(it => copy it.name) == ["Everywhere", "Browser", "Meeting"]
}

test "renaming a list renames its slots, and a list in use can't be deleted" {
  var all = desk()
  numbers = all.lists["number"]
  id = add(edit all, `number {number} [{number}]`, action: `number {number}-{number 2}`)
  all.save_list(numbers.id, "count", numbers.entries)
  expect all.commands[id] == command(`number {count} [{count}]`, action: `number {count}-{count 2}`)
  expect all.lists.keys() == ["count"]
  expect all.remove_list(numbers.id) fails Refusal { .. }
  all.remove_command(id)
  all.remove_list(numbers.id)
  expect all.lists.is_empty()
}

test "renaming a list keeps a phrase's anchors" {
  var all = desk()
  numbers = all.lists["number"]
  id = add(edit all, `^go {number}$`)
  all.save_list(numbers.id, "count", numbers.entries)
  expect all.commands[id].phrase.text() == `^go {count}$`
}

test "renaming a list leaves alone the braces in an action that aren't its slots" {
  var all = desk()
  numbers = all.lists["number"]
  id = add(edit all, `skip {number}`, action: `type f"{number + 1} {number -1}" {number} times`)
  all.save_list(numbers.id, "count", numbers.entries)
  expect all.commands[id].action == `type f"{number + 1} {number -1}" {count} times`
}

test "a list can't take a name that would turn part of an action into a slot" {
  var all = desk()
  numbers = all.lists["number"]
  add(edit all, `print {number}`, action: `type f"{count}" {number} times`)
  was = copy all
  expect all.save_list(numbers.id, "count", numbers.entries) fails Refusal {
    message: `The action of “print {number}” has “{count}” in it, which would become a slot.`,
  }

  expect all == was
}

const action_pieces: List<Text> = [
  `{number}`,
  `{number 2}`,
  `{count}`,
  `{number`,
  `{count`,
  `{`,
  `}`,
  `}`,
  " ",
  " 2",
  " + 1",
  "s",
]

// All that can be said for a command, and what each would do.
fn effects(all: Vocabulary, id: Id) -> List<(Text, Text)> {
  readings.expand(all, id, 99).map(reading => (reading.said(), reading.action(all)))
}

test "renaming a list never changes what a command does" (picks: List<u8>) {
  var all = desk()
  action = picks.map(pick => action_pieces[pick % action_pieces.size]).join("")
  id = add(edit all, each(`go {number} [{number}]`, "go"), action: action)
  was = copy all
  _ = all.save_list(was.lists["number"].id, "count", was.lists["number"].entries) catch _ {
    expect all == was and was.commands_using("number") == [id] and action.contains(`{count`)
    return
  }

  expect effects(all, id) == effects(was, id)
}

test "a list needs a name of its own, and an entry" {
  var all = desk()
  expect add_list(edit all, "number", "a") fails Refusal { .. }
  expect add_list(edit all, "Two words", "a") fails Refusal { .. }
  expect add_list(edit all, "empty", "") fails Refusal { .. }
  expect all == desk()
}

test "a vocabulary that was damaged by hand is refused" {
  var all = desk()
  id = add(edit all, `tab {number}`, python)
  all.check()
  match each(0..6) {
    0 => all.contexts[editor].parent = python
    1 => all.contexts.retain((other, _) => other != python)
    2 => all.lists.clear()
    3 => all.next_id = id
    4 => all.lists["number"].entries[0].spoken = "One"
    else => all.contexts[everywhere].parent = editor
  }

  expect all.check() fails Refusal { .. }
}
