// The register that this browser keeps, what follows from it, and Undo.
import router
import storage
import tab
import extra/undo
import widgets/dialog
import widgets/toasts
import ./rules/clash { Key }
import ./rules/clashes
import ./rules/contexts { Id }
import ./rules/importing { Chosen }
import ./rules/limit { Listing }
import ./rules/pasting { Outcome }
import ./rules/register { Register }
import ./rules/sample
import ./rules/vocabulary { Vocabulary }
import ./rules/words { Refusal, refusal }

pub const storage_key = "register"
pub const sample_register: Register = sample.build()

var history = undo.History<Register>.new(max_steps: 100)

// Undo would erase what another tab has done, so its history ends there.
live saved = storage.slot(
  storage_key,
  sample_register,
  from_text: read_saved,
  shows_notice: false,
  on.outside_change: @history.clear(),
)

pub live current: Register = @saved.value
pub live vocabulary = @current.vocabulary

pub live all_clashes = listed_clashes(@vocabulary)
pub live open_clashes = @all_clashes.narrowed(found => @current.open(found))
pub live is_unreadable = @saved.is_unreadable
pub live is_unsaved = @saved.has_failed
pub live can_undo = @history.can_undo()
pub live can_redo = @history.can_redo()

fn listed_clashes(all: Vocabulary) -> Listing {
  :listed(clashes.find(all) catch _ { return :too_many })
}

fn read_saved(text: Str) -> Register? {
  register.read(text) catch _ { return none }
}

// A tab that's frozen in the background doesn't hear of the others' saves.
task catch_up {
  run while tab.visible

  if not @is_unsaved { @saved.read_again() }
}

task guard_unsaved {
  run while @is_unsaved

  await router.ask_before_leaving("Leave without your latest changes, which aren’t saved?")
}

// Saves a change as one step for Undo.
pub fn change_register<R: Owned>(make_change: pure fn(edit Register) -> R fails Refusal) -> R {
  before = copy @current
  outcome = write((edit it) => make_change(edit it))
  if @current != before { @history.record(before) }
  outcome
}

// Every save comes through here. It only changes the register that the person was looking at, so it
// never erases what they haven't seen. The slot's `set` would, even after a failed save.
fn write<R: Owned>(make_change: pure fn(edit Register) -> R fails Refusal) -> R {
  shown = copy @current
  @saved.change((edit it) => {
    if it != shown {
      fail refusal(
        "Another tab had changed the register, so nothing was done. Look again, and repeat it."
      )
    }

    make_change(edit it)
  })
}

pub fn report(refused: Refusal) { toasts.show(refused.message, kind: :error) }

pub fn save_again() { put(@current) }

fn put(take next: Register) {
  write((edit it) => it = copy next) catch e { report(e) }
}

// Says that a change has been made, unless the browser wouldn't keep it.
pub fn announce(notice: Str) {
  if @is_unsaved {
    toasts.show("That change shows here, but it couldn’t be saved.", kind: :warning)
  } else {
    toasts.show(notice)
  }
}

// Changes the vocabulary, and says so, along with any marks that the change has ended.
pub fn change_vocabulary<R: Owned>(
  notice: Str,
  make_change: pure fn(edit Vocabulary) -> R fails Refusal,
) -> R {
  marks = Set.of(@current.marks)
  outcome = change_register((edit it) => it.change_vocabulary((edit all) => make_change(edit all)))
  announce(if lapse_warning(marks) is some(warning) { "{notice} {warning}" } else { notice })
  outcome
}

// With too many clashes, there's no telling which of these earlier marks still have one.
fn lapse_warning(marks: Set<Key>) -> Text? {
  :listed(open) = @open_clashes else {
    ended = marks.size - Set.of(@current.marks).size
    if ended == 0 { return none }
    return "{ended.with_noun("deliberate mark has", "deliberate marks have")} ended."
  }

  reopened = open.count(found => marks.has(found.key()))
  if reopened == 0 { return none }
  "{reopened.with_noun("deliberate clash is", "deliberate clashes are")} open again."
}

// The same, for a change that has no form in which to show a refusal.
pub fn attempt(notice: Str, make_change: pure fn(edit Vocabulary) fails Refusal) {
  change_vocabulary(notice, (edit all) => make_change(edit all)) catch e { report(e) }
}

pub fn remove_command(id: Id) {
  attempt("Deleted the command.", (edit all) => all.remove_command(id))
}

// Returns false if the person thinks better of it.
pub fn remove_context(id: Id) -> Bool {
  name = copy (@vocabulary.contexts.get(id) else return true).name
  commands = @vocabulary.commands_within(id).size.with_noun("command", "commands")
  detail = "This deletes all that’s inside it, including {commands}."
  if not await dialog.confirm(
    "Delete {name}?",
    detail,
    accept: "Delete the context",
    is_destructive: true,
  ) {
    return false
  }

  attempt("Deleted {name}.", (edit all) => all.remove_context(id))
  true
}

pub fn paste(context: Id, lines: Str) -> Outcome {
  outcome = change_register(
    (edit it) => it.change_vocabulary((edit all) => pasting.add_lines(edit all, context, lines))
  )

  skipped = if outcome.known > 0 { ", and skipped {outcome.known} that you had" } else { "" }
  announce("Added {outcome.added.with_noun("command", "commands")}{skipped}.")
  outcome
}

pub fn import_files(chosen: [Chosen]) {
  taken = change_register((edit it) => it.import_files(chosen)).files.size
  announce("Imported {taken.with_noun("file", "files")}.")
}

pub fn remove_file(file: Text) {
  brought = @current.sources.brought_by(@vocabulary, file)
  stand_ins = @current.sources.stand_in_count(@vocabulary, file)
  var detail = "This also removes what it brought: {brought}."
  if stand_ins > 0 {
    detail += " It leaves {stand_ins.with_noun("command", "commands")} that you typed."
  }

  if not await dialog.confirm(
    "Remove {file}?",
    detail,
    accept: "Remove the file",
    is_destructive: true,
  ) {
    return
  }

  change_register((edit it) => it.remove_file(file)) catch e { return report(e) }
  announce("Removed {file}.")
}

pub fn remove_spare_word(word: Str) {
  change_register((edit it) => it.spare_words.retain(other => other != word)) catch e { report(e) }
}

pub fn set_deliberate(key: Key, is_deliberate: Bool) {
  change_register((edit it) => it.set_deliberate(key, is_deliberate)) catch e { return report(e) }
  announce(
    if is_deliberate {
      "Marked as deliberate. It stays silent until one of its commands changes."
    } else {
      "That clash is open again."
    }
  )
}

pub fn go_back() {
  var restored = copy @current
  if @history.undo(edit restored) { put(restored) }
}

pub fn go_forward() {
  var restored = copy @current
  if @history.redo(edit restored) { put(restored) }
}
