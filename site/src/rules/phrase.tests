fn forms_of(typed: Str) -> List<Text> {
  parse(typed).forms.map(
    form => form
      .map(token => match token {
        :word(word) => copy word
        :slot(list) => "<{list}>"
      })
      .join(" ")
  )
}

fn complaint(typed: Str) -> Text {
  _ = parse(typed) catch e { return e.message }
  "none"
}

expect forms_of("Save File") == ["save file"]

expect forms_of(`go (up|down) [{number}]`)
  == ["go up", "go up <number>", "go down", "go down <number>"]

expect forms_of(`take [from {number} [on]]`)
  == ["take", "take from <number>", "take from <number> on"]

expect forms_of("undo | scratch that") == ["undo", "scratch that"]
expect forms_of("go [up] [up]") == ["go", "go up", "go up up"]

expect parse(`Go( up|DOWN )[ { Number } ]`).text() == `go (up | down) [{number}]`
expect parse(`{a} to [{b}]`).lists() == ["a", "b"]

test "anchors belong to the whole phrase, and add nothing to say" {
  expect parse(" ^ go | home $ ").text() == "^go | home$"
  expect forms_of("^go | home$") == ["go", "home"]
  expect parse("^go").anchors == Anchors { at_start: true }
  expect parse("go$").anchors == Anchors { at_end: true }
}

test "each mistake gets a sentence of its own" {
  expect complaint("  ") == "Write the words that you’ll say."
  expect complaint("[go] [up]") == "Some part has to be said, so it can’t all be optional."
  expect complaint("^$") == "Write the words that you’ll say."
  for typed in ["go ^home", "^^go", "(^go)", "^go | ^home", "go^"] {
    expect complaint(typed) == "A “^” can only be at the very start."
  }

  for typed in ["go$ home", "go$$", "[go$]", "$go"] {
    expect complaint(typed) == "A “$” can only be at the very end."
  }

  expect complaint("go [up") == "A “[” is never closed."
  expect complaint("go (up]") == "A “(” is never closed."
  expect complaint("go up)") == "This “)” has nothing to close."
  expect complaint(`go {up`) == `A “{” is never closed.`
  expect complaint(`go up}`) == `This “}” has nothing to close.`
  expect complaint(`go {}`).starts_with("Put a word list’s name")
  expect complaint("go (up |)").starts_with("Brackets can’t be empty")
  expect complaint("go ".repeat(201)) == "That’s too long to say in one breath."
  expect complaint("(a|b) ".repeat(8)) == "none"
  expect complaint("(a|b) ".repeat(9)).starts_with("Its brackets give more than 256 forms")
}

test "a phrase for spelling up to ten letters has ten forms" {
  typed = `spell {letter}` + ` [{letter}]`.repeat(9)
  expect complaint(typed) == "none"
  expect forms_of(typed) == List.filled_by(10, extra => "spell" + " <letter>".repeat(extra + 1))
}

const pieces: List<Text> = [
  "go",
  "Up",
  " ",
  "-",
  "[",
  "]",
  "(",
  ")",
  "|",
  `{n}`,
  "é",
  "'",
  "^",
  "$",
]

test "a phrase reads back from how it's written" (picks: List<u8>) {
  phrase = parse(picks.map(pick => pieces[pick % pieces.size]).join("")) catch _ { return }
  expect parse(phrase.text()) == phrase
}

test "any text is a phrase or is refused" (typed: Text) {
  phrase = parse(typed) catch _ { return }
  expect parse(phrase.text()) == phrase
}
