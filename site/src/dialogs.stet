// Which dialog is open, if any.
import ./place
import ./rules/contexts { Context, Id }
import ./rules/drafts { Draft }
import ./rules/word_lists
import ./store

pub type Dialog =
  | command(Draft)
  | rename(Id)
  | context(id: Id?, original: Context)
  | list(id: Id?, name: Text, lines: Text)
  | paste
  | palette
  | help

pub var shown: Dialog? = none

// Another tab may delete the command that's being renamed.
task close_when_orphaned {
  run while @shown is some(:rename(id)) and not store.vocabulary.commands.has(id)

  close()
}

pub fn new_command() {
  @shown = :command(Draft { id: none, context: place.context })
}

pub fn edit_command(id: Id) {
  @shown = :command(Draft.of(store.vocabulary, id) else return)
}

pub fn new_context() {
  @shown = :context(none, Context { name: "", parent: place.context })
}

pub fn edit_context(id: Id) {
  @shown = :context(id, store.vocabulary.contexts.get(id) else return)
}

pub fn new_list() { @shown = :list(none, "", "") }

pub fn edit_list(id: Id) {
  name = store.vocabulary.list_name(id) else return
  @shown = :list(id, name, word_lists.write_entries(store.vocabulary.lists[name].entries))
}

pub fn open(dialog: Dialog) { @shown = dialog }

pub fn close() { @shown = none }
