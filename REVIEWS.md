# Reviews

## 2027-01-09, at c35483b

I worked the built page in headless Chromium. A ` / ` separates a file's lines, and each case begins
with an empty register.

**Tried, with nothing found:** 300 random registers against a brute-force model of my own (counts of
duplicates and of two in a row, anchors, groups, marks ending, Try a phrase). Files with a BOM or
CRLF, in UTF-16 or Latin-1, or empty. Typed commands whose line changes or goes. A preview while
another tab edits. A backup cut short, and replacing a register and getting it back. Keys while a
dialog is open. 450 contexts with long names, on a desktop and a phone.

### Bugs, worst first

**1. An import can crash the page for good, and put the whole register out of reach.**

- Input: paste `my own: x`. Import 100 files, each with its own number for N:
  `app.name: AppN / - / tab: x / close: x / next: x / go: x / back: x / find: x / tab close: x /
  tab next: x / go back: x / find next: x`.
- Right: the page goes on working, or refuses the import. README.md says that an import is one step
  of Undo. It warns that applications with no group are slow, but not of a crash.
- Seen: the preview shows 1,000 added and no warning. Import freezes the tab, which crashes after
  about two minutes, with the import already saved. Each later visit crashes too, after about a
  minute (three of three). So Undo, Files and Download a backup can't be reached, and `my own` can
  only be got from the browser's storage by hand. 150 files do the same. With 60 the page survives,
  but takes 47 s to load and 29 s to mark one clash.

**2. Rename freezes the page for minutes.**

- Input: import a list `number` of zero to nine hundred ninety nine, in words. Import a file with
  `<number> times: x`, `<number>: x` and 520 lines such as `open air <number>: x` (20 verbs, each
  with the 26 words of Talon's alphabet). Add 20 spare words that no phrase has, as many as the
  sample holds. Press Rename on `{number} times`.
- Right: an answer in seconds. Finding all of this register's clashes takes under 5 s.
- Seen: the page is frozen for 86 s, with no progress and no way to cancel, and then says that no
  word is safe. With 100 spare words it took 8 minutes, or 45 s if the list ends at ninety nine
  (both on a busy machine).

**3. An application and a language of the same name become one context, so clashes are missed or
made up.**

- Input: import a.talon, `app: stata / - / do edit: x`, with b.talon,
  `code.language: stata / - / run it: y`, and c.talon, `app: vscode / - / run it: z`.
- Right: one duplicate, on "run it", as there is without a.talon. A Stata file can be open in vscode,
  and "two lines that clash in my files still clash here".
- Seen: "No clashes", and no warning. The language's commands are put in the application stata.
- The other way round, with a.talon as `code.language: stata / - / run it: y`, b.talon as
  `app: stata / - / do edit: x` and c.talon as `app: vscode / - / do edit: z`, it reports a duplicate
  between two applications. SPEC.md rules that out.
- README.md does say that "a context with that name in that place is used as it is". But here the
  import makes both contexts, and the answer depends on what the files are called.

### For the owner to decide

These follow README.md, but could hurt. I saw each of them.

- **Headers such as `app.name:` and `mode:` make switches.** `wake` under `mode: sleep` clashes with
  `wake` under `mode: command`. 150 `app.name:` files with the same 20 commands give 223,500
  clashes, and the preview gives no hint of it. This is also what leads to bug 1.
- **Removing a file deletes the commands of it that you've rewritten,** phrase and action both. The
  dialog only says "what it brought: 1 command", though an import would name the lost edit.
- **A typed command outlives its line, and the preview doesn't say so.** Type `save: x`, import it
  from a file, and import that again as `save: z`. There's now a duplicate that Talon doesn't have.
- **A misplaced `-` changes a file's meaning with "Nothing is left out".** If it's indented,
  `app: firefox` becomes the command "app", and the file's commands go in Everywhere. In
  `save: x / stop: y / app: vscode / - / go: z`, as when two files are joined, `save` and `stop`
  become a context's name. `---` doesn't end a header either, but is shown as left out.
- **A line that begins with `#` is dropped from inside an action's quoted text,** such as
  `#!/bin/sh` in `insert("""…""")`.
- **Pasting an action of several lines adds each as a command.** `stash:` and then the indented line
  `key(s)` give `stash` and `key (s)`, both with no action.
- **A duplicate hides a guess between the same commands, even once it's marked.** With `(save | pit)`
  and `(save | bit)`, "pit" and "bit" are never mentioned.
- **Three in a row, and two that sound like a third, get "No clashes":** `go`, `home` and `now` with
  `go home now`, or `check` and `out` with `checkout`.
- **Rename can offer to drop a choice.** With the spare word "down", it offers `go (down | down)` for
  `go (up | down)`.
