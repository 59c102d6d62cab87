// What the dialogs that edit something have in common.
import router
import widgets/dialog
import ../dialogs
import ../rules/contexts { Id }
import ../store

// Escape and a reload ask before they lose what's been typed, and a click outside does nothing.
pub view FormDialog(
  title: Str,
  accept: Str,
  problem: Str,
  has_typing: Bool,
  children: view(),
  extra_buttons: view(),
  on.save,
) {
  task guard_typing {
    run while has_typing

    await router.ask_before_leaving("Leave without saving what you’ve typed?")
  }

  <dialog.AlertDialog
    class="roomy"
    aria-label={title}
    on.close={if not has_typing or await may_discard() { dialogs.close() }}
  >
    <form on.submit={if not dialogs.is_outdated or await may_replace() { await on.save() }}>
      <h2>{title}</h2>
      if dialogs.is_outdated {
        <p class="alert warning" role="alert">
          "Another tab has changed this since you opened it."
        </p>
      }
      children()
      <footer>
        extra_buttons()
        <p class="problem danger" role="alert">{problem}</p>
        <button type="button" on.click={dialogs.close()}>"Cancel"</button>
        <button class="primary">{accept}</button>
      </footer>
    </form>
  </dialog.AlertDialog>
}

fn may_discard() -> Bool {
  await dialog.confirm(
    "Discard what you’ve typed?",
    accept: "Discard",
    decline: "Go back",
    is_destructive: true,
  )
}

fn may_replace() -> Bool {
  await dialog.confirm(
    "Replace the other tab’s version?",
    "What you see here takes the place of what was saved there.",
    accept: "Replace it",
    decline: "Go back",
    is_destructive: true,
  )
}

pub view ContextField(label: Str, edit context: Id, choices: [Id]) {
  live paths = choices.map(id => (contexts.path(store.vocabulary.contexts, id), id))

  <label>
    {label}
    <select value={edit @context}>
      for (path, id) in @paths.sorted_by(((path, id)) => (id != contexts.everywhere, copy path))
          key id {
        <option value="{id}">{path}</option>
      }
    </select>
  </label>
}
