# Reviews

Bugs 1 to 4 below have since been fixed, and a pattern in a header now makes a switch. The other
points stand.

## 2027-01-09, at c35483b

I worked the built page in headless Chromium. A ` / ` separates a file's lines, and each case begins
with an empty register.

**Tried, with nothing found:** 300 random registers against a brute-force model of my own (counts of
duplicates and of two in a row, anchors, groups, marks ending, Try a phrase). Files with a BOM or
CRLF, in UTF-16 or Latin-1, or empty. Typed commands whose line changes or goes. A preview while
another tab edits. A backup cut short, and replacing a register and getting it back. Keys while a
dialog is open. 450 contexts with long names, on a desktop and a phone.

### Bugs, worst first

**1. An import can crash the page for good, and put the whole register out of reach.**

- Input: paste `my own: x`. Import 100 files, each with its own number for N:
  `app.name: AppN / - / tab: x / close: x / next: x / go: x / back: x / find: x / tab close: x /
  tab next: x / go back: x / find next: x`.
- Right: the page goes on working, or refuses the import. README.md says that an import is one step
  of Undo. It warns that applications with no group are slow, but not of a crash.
- Seen: the preview shows 1,000 added and no warning. Import freezes the tab, which crashes after
  about two minutes, with the import already saved. Each later visit crashes too, after about a
  minute (three of three). So Undo, Files and Download a backup can't be reached, and `my own` can
  only be got from the browser's storage by hand. 150 files do the same. With 60 the page survives,
  but takes 47 s to load and 29 s to mark one clash.

**2. Rename freezes the page for minutes.**

- Input: import a list `number` of zero to nine hundred ninety nine, in words. Import a file with
  `<number> times: x`, `<number>: x` and 520 lines such as `open air <number>: x` (20 verbs, each
  with the 26 words of Talon's alphabet). Add 20 spare words that no phrase has, as many as the
  sample holds. Press Rename on `{number} times`.
- Right: an answer in seconds. Finding all of this register's clashes takes under 5 s.
- Seen: the page is frozen for 86 s, with no progress and no way to cancel, and then says that no
  word is safe. With 100 spare words it took 8 minutes, or 45 s if the list ends at ninety nine
  (both on a busy machine).

**3. An application and a language of the same name become one context, so clashes are missed or
made up.**

- Input: import a.talon, `app: stata / - / do edit: x`, with b.talon,
  `code.language: stata / - / run it: y`, and c.talon, `app: vscode / - / run it: z`.
- Right: one duplicate, on "run it", as there is without a.talon. A Stata file can be open in vscode,
  and "two lines that clash in my files still clash here".
- Seen: "No clashes", and no warning. The language's commands are put in the application stata.
- The other way round, with a.talon as `code.language: stata / - / run it: y`, b.talon as
  `app: stata / - / do edit: x` and c.talon as `app: vscode / - / do edit: z`, it reports a duplicate
  between two applications. SPEC.md rules that out.
- README.md does say that "a context with that name in that place is used as it is". But here the
  import makes both contexts, and the answer depends on what the files are called.

### For the owner to decide

These follow README.md, but could hurt. I saw each of them.

- **Headers such as `app.name:` and `mode:` make switches.** `wake` under `mode: sleep` clashes with
  `wake` under `mode: command`. 150 `app.name:` files with the same 20 commands give 223,500
  clashes, and the preview gives no hint of it. This is also what leads to bug 1.
- **Removing a file deletes the commands of it that you've rewritten,** phrase and action both. The
  dialog only says "what it brought: 1 command", though an import would name the lost edit.
- **A typed command outlives its line, and the preview doesn't say so.** Type `save: x`, import it
  from a file, and import that again as `save: z`. There's now a duplicate that Talon doesn't have.
- **A misplaced `-` changes a file's meaning with "Nothing is left out".** If it's indented,
  `app: firefox` becomes the command "app", and the file's commands go in Everywhere. In
  `save: x / stop: y / app: vscode / - / go: z`, as when two files are joined, `save` and `stop`
  become a context's name. `---` doesn't end a header either, but is shown as left out.
- **A line that begins with `#` is dropped from inside an action's quoted text,** such as
  `#!/bin/sh` in `insert("""…""")`.
- **Pasting an action of several lines adds each as a command.** `stash:` and then the indented line
  `key(s)` give `stash` and `key (s)`, both with no action.
- **A duplicate hides a guess between the same commands, even once it's marked.** With `(save | pit)`
  and `(save | bit)`, "pit" and "bit" are never mentioned.
- **Three in a row, and two that sound like a third, get "No clashes":** `go`, `home` and `now` with
  `go home now`, or `check` and `out` with `checkout`.
- **Rename can offer to drop a choice.** With the spare word "down", it offers `go (down | down)` for
  `go (up | down)`.

## 2027-01-09, a second look, at 6596b66

I worked the built page in headless Chromium, where the review above didn't. The code hasn't changed
since, so its three bugs are still open. Cases are written as above.

**Tried, with nothing found:**

- 234 random registers full of sound-alikes, against a brute-force model of my own that shares only
  the spelling rules, the close pairs and the faint sounds. It checked each guess, each card's other
  phrases and "and more", Rename's verdicts, the editor's counts, and guesses in Try a phrase.
- About 5,000 random clicks, keys, edits and imports across two tabs, watching for a panic or a save
  that can't be read back.
- Keys sent with no pause, double clicks, Escape again and again, the palette, and Ctrl+Z in a field.
- Storage that's really full, with Undo and Redo. Backups with a BOM or CRLF, or with no record of
  files. A dropped folder. Other scripts, control characters, and a list called `__proto__`.
- 500 files of 6,000 commands, a list of nearly 3,000 entries, a paste of 5,000 lines, 500 spare
  words, 110 marks and then Undo, and phrases of up to ten slots. No one step took much over 10 s.

### Bug

**4. Renaming an imported system or language hides real clashes, and importing again doesn't bring
them back.**

- Input: import a.talon, `os: mac / - / save: x`. Edit the context mac, and change only its name, to
  "macOS". Import b.talon, `app: vscode / os: mac / - / save: y`.
- Right: one duplicate, on "save", as there is without the renaming. Both files say `os: mac`.
  README.md says that a context "is still found after you edit it", and that "two lines that clash in
  your files still clash here".
- Seen: "No clashes", with no warning in the context editor or the preview. The tree has macOS and
  vscode › mac, whose commands are taken never to be active together. Importing both files again
  changes nothing.
- Languages do the same. Import `code.language: cpp / - / state if: x` with
  `app: vscode / code.language: cpp / - / state if: y`, and rename the outer cpp to "C++". The
  duplicate goes, and stays gone even if both files are removed and imported again. In this order the
  editor does say "It's never active together with vscode › cpp".
- README.md does say that differently named contexts in these groups take turns. But here the files
  give them one name, and in the first case it's the import that makes the second context.

### For the owner to decide

These follow README.md, or it's silent on them, but they could hurt. I saw each of them.

- **A language that you made by hand isn't a rival of imported ones.** Make Python in the group
  "language", which the editor suggests and the sample uses. Import `state if` under
  `code.language: python` and under `code.language: rust`. They're reported as a duplicate.
- **A pattern in a header is taken for one more application.** `back` under `app: /fire|chrom/` and
  under `app: firefox` gets "No clashes" and "Nothing is left out".
- **Deleting doesn't ask about another tab's work.** While "Delete x? … including 1 command" is open,
  paste two more into x in another tab. The question still says one, and all three go. The command
  editor's Delete likewise removes another tab's version unasked, where Save would ask. Undo helps
  only until a reload or the other tab's next change.
- **A mark can end though its line only moved.** With `save: x / save: y` in one file, mark the clash
  between `save: y` and another file's `save`. Delete the first line and import again. `save: y` takes
  the deleted line's label and loses its mark, and the preview names line 2 as the one removed. A
  line that moves to another file loses its mark too. The preview does count the ended mark.
- **A letter said by its name gets no guess.** `c` and `see`, `u` and `you`, `r` and `are`, and `q`
  and `queue` are missed, as are `queue` and `cue`, and `ok` and `okay`.
- **Spare words that are entered one to a line become one word.** "nab", "wipe" and "zap" on three
  lines give the spare word "nab wipe zap". The field does ask for commas.
- **Two in a row is drawn backwards in a right-to-left script.** The first command is always on the
  left, so the card for `שלום עולם` shows its words in the wrong order.
