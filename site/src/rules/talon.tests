// Each command as its line, and then its phrase and action or the reason that it's refused.
fn commands(text: Str) -> List<Text> {
  read_script(text).blocks.map(block => {
    "{block.first.number} " + ("{block.phrase()} = {block.action()}" catch e { e.message })
  })
}

fn nestings(header: Str) -> List<Text> {
  read_script("{header}\n-\ngo: x").headers
    .map(levels => levels.map(level => "{level.name} ({level.group()})").join(" > "))
}

expect commands("") == [] and read_script("go: x").headers == [[]]

test "indented lines continue an action, past blank lines and comments" {
  text =
    "app: vscode\n- \n# mine\nsave:\n  key(ctrl-k)\n\n# why\n  # so\n\tkey(s)\ngo: a: b\n  -\nnap:"
  expect commands(text.replace("\n", each("\n", "\r\n", "\r")))
    == ["4 save = key(ctrl-k)\nkey(s)", "10 go = a: b\n-", "12 nap = "]
}

test "tags, settings and keys are skipped, but not commands that begin like them" {
  text = """
    tag(): user.tabs
    settings():
      speech.timeout: 1
    key(f9:down):
      talk()
    key(ctrl-)) : x
    key (up | down): a
    key(up) now: b():
    tag: c
    """
  expect commands(text) == ["7 key (up | down) = a", "8 key (up) now = b():", "9 tag = c"]
}

test "noises, faces, gamepads and decks are skipped just as keys are" {
  name = each("parrot", "noise", "face", "gamepad", "deck")
  text = """
    {name}(pop): x
    {name}(left:down) :
      key(up)
    {name} (left | right): a
    {name}(up) now: b
    {name}s(up): c
    """
  expect commands(text)
    == ["4 {name} (left | right) = a", "5 {name} (up) now = b", "6 {name}s (up) = c"]
}

test "lists and captures are slots in a phrase, and an action is left as it's written" {
  text = `^{user.letter} [<user.letter>] <letter> {letter}$: insert("<b>{user.letter}")`
  expect commands(text)
    == [`1 ^{letter} [{letter}] {letter} {letter}$ = insert("<b>{user.letter}")`]
  expect read_script(`go <a>+ {user.b} <user.a> <c.d> 2: <e>`).blocks[0].lists() == ["a", "b"]
}

test "a line that isn't a command says why" {
  expect commands("  early: x\n  bird: x\ngo+: x\ngo <a>*: x\ntab 2: x\nstop\n  x\ngo <a: x") == [
    "1 It’s indented, but there’s no command above it.",
    "2 It’s indented, but there’s no command above it.",
    "3 A repeat (“+” or “*”) can’t be imported.",
    "4 A repeat (“+” or “*”) can’t be imported.",
    "5 Write numbers as you say them, such as “two” for 2.",
    "6 A command needs a colon after its phrase.",
    "8 “<” can’t be spoken. Write it as a word.",
  ]
}

test "contexts nest by application, language and system, in each combination" {
  expect nestings("# nothing") == [""]
  expect nestings("os: mac\ncode.language: python\napp: a\n os : linux\napp:B") == [
    "a (app) > python (code.language) > mac (os)",
    "a (app) > python (code.language) > linux (os)",
    "B (app) > python (code.language) > mac (os)",
    "B (app) > python (code.language) > linux (os)",
  ]
}

test "a value between slashes is a switch, in its key's place" {
  expect nestings("os: /mac/i\ncode.language: /c/\napp: /a/b|c/\napp: d")
    == ["/a/b|c/ () > /c/ () > /mac/i ()", "d (app) > /c/ () > /mac/i ()"]
  for plain in ["/", "/a", "a/", "a/b/", "/opt/a.out"] {
    expect nestings("app: {plain}") == ["{plain} (app)"]
  }
}

test "all other header lines name one switch, innermost" {
  expect nestings("tag: terminal\nand tag: user.git") == ["tag: terminal and tag: user.git ()"]
  expect nestings("mode:command\napp: a\napp.name: B\nnotes: c")
    == ["a (app) > mode: command, app.name: B, notes: c ()"]
  expect nestings("app: a\nand tag: b") == nestings("tag: b\napp: a")
}

test "a header that can't be followed leaves out its file" {
  line =
    each("not app: a", "not tag: a", "and app: a", "and os: a", "and not code.language: a", "os:")
  expect nestings("tag: b\n{line}") fails BadFile { line: some(2), .. }
}

test "any text is read or refused" (text: Text) {
  _ = commands(text) catch _ { return }
}

test "a list's entries read as in the editor, without quotes around their values" {
  text = """
    # mine
    list: user.letter
    -
    air: a
    # more
    Bat: "b"
    colon: ':'
    spamma: ", "
    quote: "
    mixed: "a'
    main
    """
  list = read_list(text)
  expect (list.name, list.line) == ("letter", 2)
  expect list.entries.map(it => "{it.spoken}={it.value}")
    == ["air=a", "bat=b", "colon=:", "spamma=,", `quote="`, `mixed="a'`, "main=main"]
}

test "a list's file is left out at the line that's wrong" {
  (text, line, reason) = each(
    ("air: a", 1, "It needs a header"),
    ("app: a\n-\nair", 1, "It needs a header"),
    ("list: user.a\nos: mac\n-\nair", 2, "Its header says more"),
    ("#\nos: mac\nlist: user.a\n-\nair", 2, "Its header says more"),
    ("list: user.a\nlist: user.b\n-\nair", 2, "Its header says more"),
    ("list: user.f2\n-\nair", 1, "Name the list"),
    ("\nlist: user.a\n-", 2, "A word list needs"),
    ("list: user.a\n-\nair\n\nAir: b", 5, "“air” is in the list already."),
    ("list: user.a\n-\nf1: f1", 3, "Write numbers"),
  )
  _ = read_list(text) catch e {
    expect e.line == line and e.reason.starts_with(reason)
    return
  }

  expect false
}
