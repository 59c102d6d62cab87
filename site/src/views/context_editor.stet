// Adds or changes a context, and says which others it would take turns with.
import widgets/combobox { Combobox }
import ../browsing
import ../dialogs
import ../rules/contexts { Context, Id, everywhere }
import ../store
import ./form { ContextField, FormDialog }

pub view ContextEditor(id: Id?, original: Context) {
  var name = original.name
  var parent = original.parent else everywhere
  var typed_group: Text? = none
  var problem = ""
  live all = store.vocabulary.contexts
  live untouched_group = if id is none {
    contexts.usual_group(@all, @parent)
  } else {
    copy original.group
  }

  live group = @typed_group else @untouched_group
  live context = Context.tidy(@name, @parent, @group)
  live neighbors = @all.keys()
    .filter(other => other != id and @all[other].parent == @parent)
    .map(other => copy @all[other])
  live groups = Set.of(@neighbors.map(it => copy it.group)).keys().filter(it => it != "")

  fn save() {
    (saved_id, finished) = (id, copy @context)
    browsing.choose_context(
      store.change_vocabulary(
        "Saved the context.",
        (edit all) => all.save_context(saved_id, finished),
      ) catch e {
        @problem = e.message
        return
      }
    )
    dialogs.close()
  }

  <FormDialog
    title={if id is none { "New context" } else { "Edit context" }}
    accept="Save"
    problem={@problem}
    has_typing={@name != original.name or @parent != original.parent or @group != @untouched_group}
    on.save={save()}
  >
    <label>
      "Name" <input autofocus autocomplete="off" value={edit @name} on.input={@problem = ""}/>
    </label>
    <div class="columns">
      <ContextField label="Inside" context={edit @parent} choices={possible_parents(id)}/>
      <label>
        "Group"
        <Combobox
          placeholder="such as app or language"
          text={@group}
          options={@groups}
          on.input={@typed_group = value}
          on.pick={@typed_group = value}
        >
          view row(option) { "{option}" }
        </Combobox>
      </label>
    </div>
    <p class="alert" role="status">{consequence(id else store.vocabulary.next_id, @context)}</p>
    view extra_buttons() {
      if id is some(known) {
        <button
          type="button"
          class="ghost danger"
          on.click={if await store.remove_context(known) { dialogs.close() }}
        >
          "Delete"
        </button>
      }
    }
  </FormDialog>
}

fn possible_parents(id: Id?) -> List<Id> {
  all = store.vocabulary.contexts
  all.keys().filter(other => not (id is some(own) and contexts.is_within(all, other, own)))
}

fn consequence(id: Id, context: Context) -> Text {
  if context.group.is_empty() {
    return "With no group it’s a switch, which can be on beside any of its neighbors."
  }

  var all = copy store.vocabulary.contexts
  contexts.put(edit all, id, context)
  rivals = all.keys().filter(other => contexts.are_rivals(all, id, other)).map(other => {
    if all[other].parent == context.parent {
      copy all[other].name
    } else {
      contexts.path(all, other)
    }
  })

  if rivals.is_empty() { return "No neighbor is in the group “{context.group}” yet." }
  "It’s never active together with {rivals.join(" or ")}, so their commands can’t clash."
}
