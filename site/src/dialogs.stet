// Which dialog is open, if any.
import ./browsing
import ./rules/contexts { Context, Id }
import ./rules/drafts { Draft }
import ./rules/word_lists
import ./store

pub type Dialog =
  | command(Draft)
  | rename(Id)
  | context(id: Id?, original: Context)
  | list(id: Id?, name: Text, lines: Text)
  | paste
  | import_files
  | palette
  | help

pub var shown: Dialog? = none

// Another tab has changed the row since its editor was opened, so saving would undo that.
pub live is_outdated = @shown is some(opened) and reopened(opened) is some(now) and now != opened

// Another tab may delete the command that's being renamed.
task close_when_orphaned {
  run while @shown is some(:rename(id)) and not store.vocabulary.commands.has(id)

  close()
}

pub fn new_command() {
  @shown = :command(Draft { id: none, context: browsing.context })
}

pub fn edit_command(id: Id) { @shown = command_editor(id) else return }

pub fn new_context() {
  @shown = :context(none, Context { name: "", parent: browsing.context })
}

pub fn edit_context(id: Id) { @shown = context_editor(id) else return }

pub fn new_list() { @shown = :list(none, "", "") }

pub fn edit_list(id: Id) { @shown = list_editor(id) else return }

pub fn open(dialog: Dialog) { @shown = dialog }

pub fn close() { @shown = none }

// The same editor as it would open now. It's none if its row is new, or has been deleted.
fn reopened(dialog: Dialog) -> Dialog? {
  match dialog {
    :command(draft) => command_editor(try draft.id)
    :context(id, _) => context_editor(try id)
    :list(id, _, _) => list_editor(try id)
    else => none
  }
}

fn command_editor(id: Id) -> Dialog? { :command(try Draft.of(store.vocabulary, id)) }

fn context_editor(id: Id) -> Dialog? { :context(id, try store.vocabulary.contexts.get(id)) }

fn list_editor(id: Id) -> Dialog? {
  name = try store.vocabulary.list_name(id)
  :list(id, name, word_lists.write_entries(store.vocabulary.lists[name].entries))
}
