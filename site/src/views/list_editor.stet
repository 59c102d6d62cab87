// Adds or changes a word list, as lines of text.
import ../dialogs
import ../rules/contexts { Id }
import ../rules/word_lists
import ../store
import ./form { FormDialog }

pub view ListEditor(id: Id?, original_name: Str, original_lines: Str) {
  var name: Text = original_name
  var lines: Text = original_lines
  var problem = ""

  fn save() {
    (saved_id, new_name) = (id, @name.trim().lower_ascii())
    {
      entries = word_lists.read_entries(@lines)
      _ = store.change_vocabulary(
        "Saved the word list.",
        (edit all) => all.save_list(saved_id, new_name, entries),
      )
      dialogs.close()
    } catch e {
      @problem = e.message
    }
  }

  fn remove(known: Id) {
    {
      store.change_vocabulary("Deleted the word list.", (edit all) => all.remove_list(known))
      dialogs.close()
    } catch e {
      @problem = e.message
    }
  }

  <FormDialog
    title={if id is none { "New word list" } else { "Edit word list" }}
    accept="Save"
    problem={@problem}
    has_typing={@name != original_name or @lines != original_lines}
    on.save={save()}
  >
    <label>
      "Name"
      <input
        autofocus={id is none}
        autocomplete="off"
        spellcheck="false"
        value={edit @name}
        on.input={@problem = ""}
      />
    </label>
    <label>
      "Entries"
      <textarea
        class="lines"
        autofocus={id is not none}
        spellcheck="false"
        placeholder="fifteen: 15"
        value={edit @lines}
        on.input={@problem = ""}
      ></textarea>
    </label>
    <p class="hint muted">
      "Write one to a line: what you say, and after a colon, what it puts in the action."
    </p>
    view extra_buttons() {
      if id is some(known) {
        <button type="button" class="ghost danger" on.click={remove(known)}>"Delete"</button>
      }
    }
  </FormDialog>
}
