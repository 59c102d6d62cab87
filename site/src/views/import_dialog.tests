import test_tabs { BrowserTab, css, open_tab, role }
import ../helpers { choose, heading, import_files, move_by_backup, open_with, previewed }
import ../rules/contexts { Context, everywhere }
import ../rules/helpers as rules { file }
import ../rules/importing { Chosen }
import ../rules/vocabulary { Vocabulary }

with test_tabs

fn letters() -> Chosen {
  file("letter.talon-list", `list: user.letter / - / air: a / bat: "b"`)
}

fn keys() -> Chosen {
  file("keys.talon", "# mine / <user.letter>: key(letter) / save: key(ctrl-s)")
}

const code_lines = "app: vscode / - / tag(): user.tabs / save: /   key(ctrl-k) /   key(s)"

fn code(lines: Str = code_lines) -> Chosen { file("code.talon", lines) }

// The list is ab, keys.talon's commands are ae and af, vscode is ac, and its "save" is ad.
fn open_imported() -> BrowserTab {
  tab = open_with(Vocabulary())
  import_files(tab, [letters(), keys(), code()])
  tab
}

test "three files are previewed, imported together, and undone in one step" {
  tab = open_with(Vocabulary())
  empty = tab.stored(:local, "register")
  choose(tab, [letters(), keys(), code()])
  expect previewed(tab) == "3 0 0 0" and tab.is_visible("Nothing is left out.")
  expect tab.texts(css(".lists li")) == ["letter.talon-list line 1 letter Added."]
  expect tab.stored(:local, "register") == empty
  tab.click("Import")

  expect heading(tab) == "1 clash" and tab.texts(css(".words")) == ["save"]
  expect tab.texts(css(".clash .source")) == ["code.talon line 4", "keys.talon line 3"]
  expect tab.texts(css("aside .name")) == ["Everywhere", "vscode"] and tab.is_visible("app")
  tab.click("Commands")
  expect tab.texts(css("tbody .source"))
    == ["code.talon line 4", "keys.talon line 2", "keys.talon line 3"]
  tab.click("Word lists")
  expect tab.texts(css(".chips li")) == ["air a", "bat b"]
  tab.click("Undo")
  expect tab.stored(:local, "register") == empty and tab.is_disabled("Undo")
}

test "importing again keeps labels, marks and my own commands, and follows a renamed context" {
  set_time_limit(2m)
  tab = open_imported()
  tab.click("It’s deliberate")
  tab.click(css(".name", text: "vscode"))
  tab.click("New command")
  tab.type("Phrase", "nap")
  tab.click("Save")
  tab.click("Edit context")
  tab.type("Name", "Editor")
  tab.click("Save")
  tab.reload()

  choose(tab, [letters(), keys(), code()])
  expect previewed(tab) == "0 0 3 0"
  tab.click("Import")
  expect tab.texts(css("aside .name")) == ["Everywhere", "Editor"] and tab.is_disabled("Undo")

  import_files(tab, [code("# new / {code_lines}")])
  expect heading(tab) == "No clashes"
  tab.click("Deliberate 1")
  expect tab.texts(css(".clash .source")) == ["code.talon line 5", "keys.talon line 3"]

  choose(tab, [code(code_lines.replace("key(s)", "key(w)"))])
  expect previewed(tab) == "0 1 0 0"
    and tab.texts(css(".marks")) == ["1 deliberate mark would end."]
  tab.click("Import")
  tab.click("Open 1")
  expect tab.texts(css(".reading .tag")) == ["ad", "af"]

  choose(tab, [code("app: vscode / - / tag(): user.tabs")])
  expect previewed(tab) == "0 0 0 1"
  expect tab.texts(css(".removed li")) == ["code.talon line 4 save In Editor."]
  tab.click("Import")
  tab.click("Commands")
  expect tab.texts(css("tbody .spoken")) == [`{letter}`, "save", "nap"]
}

test "an edit that would be lost is named, until the file agrees with it" {
  tab = open_imported()
  tab.click("Edit ad")
  tab.type("Phrase", "stash")
  tab.click("Save")
  tab.click("Commands")
  tab.click("Edit ad")
  expect tab.value("Action") == "key(ctrl-k)\nkey(s)"
  tab.click("Cancel")

  edited = tab.stored(:local, "register")
  choose(tab, [code()])
  expect tab.texts(css(".lost li")) == ["code.talon line 4 stash Your phrase would become “save”."]
  tab.click("Cancel")
  expect tab.stored(:local, "register") == edited

  choose(tab, [code(code_lines.replace("save", "stash"))])
  expect previewed(tab) == "0 0 1 0" and tab.count(css(".lost")) == 0
  tab.click("Import")
  expect tab.texts(css("tbody tr:first-of-type td"))[..2] == ["ad", "stash"]
}

test "what's left out is shown with its reason, and comes in once its list is made" {
  var all = Vocabulary()
  rules.add_list(edit all, "letter", "air")
  tab = open_with(all)
  mixed = file(
    "mixed.talon",
    `say <user.text>: x / note <user.text>: x / tab <number>: x / press {user.letter}+: x / tab 2: x / stop: x`,
  )
  choose(tab, [letters(), mixed, Chosen { name: "odd.talon", text: none }])
  expect previewed(tab) == "1 0 0 0"
  expect tab.texts(css(".missing li")) == ["text (2 lines)", "number (1 line)"]
  expect tab.texts(css(".left-out li")) == [
    "letter.talon-list line 1 The whole file. You’ve made a word list called “letter”.",
    "mixed.talon line 1 say <user.text>: x There’s no word list called “text”.",
    "mixed.talon line 2 note <user.text>: x There’s no word list called “text”.",
    "mixed.talon line 3 tab <number>: x There’s no word list called “number”.",
    `mixed.talon line 4 press {user.letter}+: x A repeat (“+” or “*”) can’t be imported.`,
    "mixed.talon line 5 tab 2: x Write numbers as you say them, such as “two” for 2.",
    "odd.talon The whole file. It can’t be read as text.",
  ]
  tab.click("Import")
  tab.click("Word lists")
  expect tab.texts(css(".chips li")) == ["air"]

  tab.click("New word list")
  tab.type("Name", "number")
  tab.type("Entries", "one: 1")
  tab.click("Save")
  import_files(tab, [mixed])
  tab.click("Commands")
  expect tab.texts(css("tbody .tag, tbody .spoken")) == ["ac", "stop", "ae", `tab {number}`]
}

test "a preview follows what another tab does while it's open" {
  (tab, other) = (open_with(Vocabulary()), open_tab("/"))
  choose(tab, [keys()])
  expect previewed(tab) == "1 0 0 0"
  import_files(other, [letters(), code()])
  expect previewed(tab) == "2 0 0 0"
  tab.click("Import")
  expect other.is_visible("Everywhere: 3 commands, said in 4 ways")
}

test "files can be chosen by the keys and the button, and Import needs some" {
  tab = open_with(Vocabulary())
  tab.press("shift+i")
  tab.click("Import")
  expect tab.texts(css(".problem")) == ["Choose some files first."]
  tab.add_file("a.talon", "", "go: x".bytes)
  tab.type(css("dialog input[type=file]"), "a.talon")
  expect previewed(tab) == "1 0 0 0"
}

fn my_keys(first_lines: Str = "# mine") -> Chosen {
  file("keys.talon", "{first_lines} / Save: key(ctrl-s) / stop: key(esc)")
}

// "save" is ab, and "nap" is ac.
fn open_typed() -> BrowserTab {
  tab = open_with(Vocabulary())
  tab.click("Paste your commands")
  tab.type(css("textarea"), "save: key(ctrl-s)\nnap: sleep()")
  tab.click("Add")
  tab
}

// Each command's label and phrase, and then its file and line if it shows them.
fn rows(tab: BrowserTab) -> Text {
  tab.click("Commands")
  tab.texts(css("tbody .tag, tbody .spoken, tbody .source")).join(" ")
}

test "a command that I typed stands for its line, until that's undone" {
  tab = open_typed()
  choose(tab, [my_keys()])
  expect previewed(tab) == "1 0 1 0"
  expect tab.texts(css(".typed")) == ["You typed 1 of the unchanged commands."]
  tab.click("Import")
  expect heading(tab) == "No clashes"
  expect rows(tab) == "ab save keys.talon line 2 ac nap ad stop keys.talon line 3"
  tab.click("Files")
  expect tab.texts(css("main li > div")) == ["keys.talon 2 commands"]
  tab.click("Undo")
  expect rows(tab) == "ab save ac nap"
}

test "mine follows its line through a reload, a later import and a backup" {
  set_time_limit(2m)
  tab = open_typed()
  import_files(tab, [my_keys()])
  tab.reload()
  choose(tab, [my_keys()])
  expect previewed(tab) == "0 0 2 0" and tab.count(css(".typed")) == 1
  tab.click("Import")
  expect tab.is_disabled("Undo")
  import_files(tab, [my_keys("# more / # mine")])
  moved = "ab save keys.talon line 3 ac nap ad stop keys.talon line 4"
  expect rows(tab) == moved
  expect rows(move_by_backup(tab)) == moved
}

test "a card shows the line that mine stands for, until I edit it" {
  tab = open_typed()
  import_files(tab, [my_keys(), file("more.talon", "save: key(ctrl-s)")])
  expect tab.texts(css(".clash .source")) == ["keys.talon line 2", "more.talon line 1"]
  tab.click("Edit ab")
  tab.type("Action", "key(cmd-s)")
  expect tab.texts(css("dialog .source")) == ["more.talon line 1"]
  tab.click("Save")
  expect tab.texts(css(".clash .source")) == ["more.talon line 1"]
  tab.click("Files")
  expect tab.texts(css("main li > div")) == ["keys.talon 1 command", "more.talon 1 command"]
  choose(tab, [my_keys()])
  expect previewed(tab) == "1 0 1 0" and tab.count(css(".typed")) == 0
}

test "removing a file leaves what I typed, and says so" {
  tab = open_typed()
  import_files(tab, [my_keys()])
  tab.click("Files")
  tab.click("Remove keys.talon")
  expect tab.is_visible(
    "This also removes what it brought: 1 command. It leaves 1 command that you typed."
  )
  tab.click("Remove the file")
  expect rows(tab) == "ab save ac nap"
}

test "mine keeps its line from an earlier file, and labels are given out a file at a time" {
  var all = Vocabulary()
  rules.add(edit all, "save", action: "x")
  tab = open_with(all)
  import_files(tab, [file("b.talon", "save: x")])
  choose(tab, [
    file("A.TALON", "app: code / - / stop: y"),
    file("a.talon", "save: x"),
    file("b.talon", "# moved / save: x"),
  ])
  expect previewed(tab) == "2 0 1 0"
  tab.click("Import")
  expect heading(tab) == "1 clash" and tab.is_visible("Duplicates 1")
  expect tab.texts(css("aside .tag, aside .name")) == ["aa", "Everywhere", "ac", "code"]
  expect rows(tab) == "ab save b.talon line 2 ad stop A.TALON line 3 ae save a.talon line 1"
  tab.click("Files")
  expect tab.texts(css("main li > div"))
    == ["A.TALON 1 command", "a.talon 1 command", "b.talon 1 command"]
}

fn many_files() -> List<Chosen> {
  lines = rules.verbs(20).map(verb => "{verb} window: key({verb})").join(" / ")
  List.filled_by(150, n => file("app{n}.talon", "app: app{n} / - / {lines}"))
}

test "three thousand commands that I typed stand for the lines of a hundred and fifty files" {
  set_time_limit(4m)
  var all = Vocabulary()
  for n in 0..150 {
    app = all.save_context(none, Context { name: "app{n}", parent: everywhere, group: "app" })
    for verb in rules.verbs(20) { rules.add(edit all, "{verb} window", app, "key({verb})") }
  }

  tab = open_with(all)
  choose(tab, many_files())
  expect previewed(tab) == "0 0 3,000 0"
  expect tab.texts(css(".typed")) == ["You typed 3,000 of the unchanged commands."]
  tab.click("Import")
  expect heading(tab) == "No clashes"
  expect tab.is_visible("Everywhere: 3,000 commands, said in 3,000 ways")
}

test "a hundred and fifty files import together, and a backup remembers them" {
  set_time_limit(4m)
  files = many_files()
  tab = open_with(Vocabulary())
  import_files(tab, files)
  expect heading(tab) == "No clashes"
  expect tab.is_visible("Everywhere: 3,000 commands, said in 3,000 ways")

  other = move_by_backup(tab)
  choose(other, files)
  expect previewed(other) == "0 0 3,000 0"
}
