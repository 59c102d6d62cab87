// The bar along the bottom, which echoes a label as it's spelled and offers what its row can do.
import widgets/shortcuts { KeyCaps }
import ../actions
import ../browsing
import ../picking { Pick }
import ../rules/contexts
import ../rules/labels
import ../store
import ./parts { Tag }

pub view PickBar() {
  <footer class.is-idle={picking.picked is none}>
    <p role="status">
      if picking.label is some(label) and picking.picked is some(row) {
        <Tag label={label}/>" "<strong class="spoken">{describe(row)}</strong>
      } else if not picking.typed.is_empty() {
        <Tag label="{picking.typed}…"/>" Go on."
      } else if picking.unknown_label is some(label) {
        "No row has the label “{label}”."
      } else {
        "Type or spell a yellow label to pick its row{example()}."
      }
    </p>
    for command in actions.for_picked key command.label {
      <button class="small" aria-label={command.label} on.click={actions.run(command.id)}>
        {command.label}<KeyCaps keys={command.keys}/>
      </button>
    }
    <button class="small ghost" aria-label="Help" on.click={actions.run(:help)}>
      "Help"<KeyCaps keys="?"/>
    </button>
  </footer>
}

fn describe(row: Pick) -> Text {
  all = store.vocabulary
  match row {
    :command(id) => all.commands[id].phrase.text()
    :context(id) => contexts.path(all.contexts, id)
    :list(id) => "\{{all.list_name(id) else ""}}"
    :clash(key) => browsing.shown_clashes.first_where(it => it.key() == key)?.whole.said() else ""
    :spare_word(word) => word
    :file(name) => name
  }
}

fn example() -> Text {
  label = labels.label((browsing.shown_clashes.first() else return "").whole.command)
  ", as in “{labels.spelled(store.vocabulary, label) else return ""}” for “{label}”"
}
