// Adds or changes a command, and shows its expansions and clashes as it's typed.
import ../dialogs
import ../rules/clashes { Index }
import ../rules/drafts { Draft, Preview }
import ../rules/limit { TooMany, too_many_text }
import ../rules/overview
import ../rules/readings
import ../rules/words { Refusal }
import ../store
import ./clash_card { ClashCard }
import ./form { ContextField, FormDialog }

const expansions_shown = 10
const clashes_shown = 6

type Outcome = ready(Preview) | refused(message: Text) | too_many

pub view CommandEditor(original: Draft) {
  var draft = original
  var problem = ""
  live others = match original.id {
    some(id) => Index.without(store.vocabulary, id)
    none => Index.of_all(store.vocabulary)
  }

  live outcome = try_out(@draft, @others)

  fn save() {
    finished = copy @draft
    _ = store.change_vocabulary(
      "Saved the command.",
      (edit all) => finished.save(edit all),
    ) catch e {
      @problem = e.message
      return
    }

    dialogs.close()
  }

  <FormDialog
    title={if original.id is none { "New command" } else { "Edit command" }}
    accept="Save"
    problem={@problem}
    has_typing={@draft != original}
    on.save={save()}
  >
    <label>
      "Phrase"
      <input
        class="phrase"
        autofocus
        autocomplete="off"
        spellcheck="false"
        value={edit @draft.phrase}
        on.input={@problem = ""}
      />
    </label>
    <p class="hint muted">
      <code>"(up | down)"</code>" is a choice, "<code>"[please]"</code>" is optional, and "
      <code>`{number}`</code>
      " is a word list. Yours are: {list_names()}. No command is said before "
      <code>"^"</code>" at the start, or after "<code>"$"</code>" at the end."
    </p>
    <div class="columns">
      <label>
        "Action"
        // An input would drop line breaks, but it's the one in which Enter saves.
        if original.action.has('\n') {
          <textarea class="action" spellcheck="false" value={edit @draft.action}></textarea>
        } else {
          <input class="action" autocomplete="off" spellcheck="false" value={edit @draft.action}/>
        }
      </label>
      <ContextField
        label="Active in"
        context={edit @draft.context}
        choices={store.vocabulary.contexts.keys()}
      />
    </div>
    match @outcome {
      :ready(preview) => <Consequences preview={preview}/>
      :too_many => <p class="alert warning" role="status">
        "{too_many_text("It would be in more than")} Give it another phrase or a narrower context."
      </p>
      :refused(message) => if @problem.is_empty() { <p class="unfinished muted">{message}</p> }
    }
    view extra_buttons() {
      if original.id is some(id) {
        <button
          type="button"
          class="ghost danger"
          on.click={
            store.remove_command(id)
            dialogs.close()
          }
        >
          "Delete"
        </button>
      }
    }
  </FormDialog>
}

fn try_out(draft: Draft, others: Index) -> Outcome {
  :ready(draft.preview(store.current, others) catch e {
    return match e {
      Refusal(refused) => :refused(refused.message)
      TooMany(_) => :too_many
    }
  })
}

fn list_names() -> Text {
  names = store.vocabulary.lists.keys()
  if names.is_empty() { "none yet" } else { names.sorted().join(", ") }
}

view Consequences(preview: Preview) {
  live all = preview.vocabulary
  live ways = readings.count(@all, @all.commands[preview.id].phrase)

  <h3>"Said in {overview.ways_text(@ways)}"</h3>
  <ul class="chips">
    for at, reading in readings.expand(@all, preview.id, expansions_shown) key at {
      <li><span class="spoken">{reading.said()}</span>" "<code>{reading.action(@all)}</code></li>
    }
    if @ways > expansions_shown { <li class="more muted">"and more"</li> }
  </ul>
  <h3 role="status" class.success={preview.clashes.is_empty()}>
    {overview.tally(preview.clashes).summary()}
  </h3>
  for at, clash in preview.clashes if at < clashes_shown key clash.key() {
    <ClashCard all={@all} clash={clash}/>
  }
  if preview.clashes.size > clashes_shown {
    <p class="muted">
      "The other {preview.clashes.size - clashes_shown} will be under Clashes once this is saved"
      if store.all_clashes is :too_many { " and there are few enough to list." } else { "." }
    </p>
  }
}
