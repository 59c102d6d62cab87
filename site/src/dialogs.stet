// Which dialog is open, if any.
import ./place
import ./rules/contexts { Id }
import ./rules/drafts { Draft }
import ./store

pub type Dialog = command(Draft)

pub var shown: Dialog? = none

pub fn new_command() {
  @shown = :command(Draft { id: none, context: place.context })
}

pub fn edit_command(id: Id) {
  @shown = :command(Draft.of(store.vocabulary, id) else return)
}

pub fn close() { @shown = none }
