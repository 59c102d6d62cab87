// The contexts, down the side of the page. Choosing one narrows the lists to what's inside it.
import icons { Icon }
import extra/tree_view
import extra/viewers/trees
import ../actions
import ../browsing
import ../dialogs
import ../rules/contexts { Id, everywhere }
import ../rules/labels
import ../rules/overview
import ../store
import ./parts { Tag }

pub view ContextTree() {
  live outline = trees.from_records(
    store.vocabulary.contexts.keys(),
    id => trees.Item { id: "{id}", label: store.vocabulary.contexts[id].name, starts_open: true },
    id => store.vocabulary.contexts[id].parent.map(parent => "{parent}"),
  )
  live tree = tree_view.tree(
    @outline,
    selected: "{browsing.context}",
    selects_branches: true,
    on.select: browsing.choose_context(id_of(value)),
  )

  <aside aria-label="Contexts">
    <header>
      <h2>"Contexts"</h2>
      <button
        class="ghost icon small"
        aria-label="Edit context"
        data-tip="Edit the chosen context"
        disabled={browsing.context == everywhere}
        on.click={dialogs.edit_context(browsing.context)}
      >
        <Icon name={icons.pencil}/>
      </button>
      <button
        class="ghost icon small"
        aria-label="New context"
        data-tip="New context"
        on.click={dialogs.new_context()}
      >
        <Icon name={icons.plus}/>
      </button>
    </header>
    // The tree keeps the letters that it hears from the rest of the page, but here they spell
    // labels.
    <tree_view.Rows
      tree={@tree}
      label="Contexts"
      on.keydown={
        event.stop_propagation()
        actions.press(event)
      }
    >
      view row(it) {
        <tree_view.TreeRow tree={@tree} row={it}><ContextRow id={id_of(it.id)}/></tree_view.TreeRow>
      }
    </tree_view.Rows>
    <p class="muted">
      "Neighbors in the same group take turns, so their commands never clash. The groups code.language and os reach across parents. A context with no group can be on beside any of them."
    </p>
  </aside>
}

fn id_of(row: Str) -> Id { row.to_int() else panic("a row's id is its context's") }

view ContextRow(id: Id) {
  live tally = if store.open_clashes is :listed(open) {
    some(overview.tally(overview.within(store.vocabulary, open, id)))
  } else {
    none
  }

  context = store.vocabulary.contexts.get(id) else return

  <span class="context">
    <Tag label={labels.label(id)}/>
    <span class="title">
      <span class="name">{context.name}</span>
      <small class="group">{context.group}</small>
    </span>
    if @tally is some(tally) and tally.exact > 0 {
      <span class="count" role="img" aria-label={tally.summary()}>"{tally.exact}"</span>
    }
  </span>
}
