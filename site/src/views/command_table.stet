// The commands in the chosen context, to search and sort.
import fields
import extra/data_table
import ../browsing
import ../rules/contexts { Id }
import ../rules/labels
import ../rules/overview { Tally }
import ../rules/readings
import ../store
import ./command_buttons { CommandButtons }
import ./parts { ActionText, PhraseText, SourceText, Tag }

data Row {
  id: Id,
  label: Text,
  phrase: Text,
  action: Text,
  context: Text,
  ways: Int,
  // These are none if the clashes haven't been counted.
  exact: Int?,
  guesses: Int?,
}

Row is fields.Fields

pub view CommandTable() {
  live columns = [
    data_table.column("label", "Label", cell_class: "card-top", searchable: false),
    data_table.column("phrase", "Phrase", cell_class: "wrap"),
    data_table.column("action", "Action", cell_class: "wrap"),
    data_table.column("context", "Context", cell_class: "wrap"),
    data_table.column("ways", "Ways", searchable: false),
    data_table.column("exact", "Clashes", searchable: false),
    data_table.actions_column("Buttons", width: 88),
  ]
  live table = data_table.table(
    rows(),
    row => row.label,
    @columns,
    browsing.query,
    on.query: browsing.show_query(value),
  )

  task count_pages {
    restart on @table.page_count

    browsing.set_command_pages(@table.page_count)
  }

  <div class="panel">
    <header>
      <hgroup>
        <h2>{contexts.path(store.vocabulary.contexts, browsing.context)}</h2>
        <p>{overview.extent(store.vocabulary, browsing.commands)}</p>
      </hgroup>
      <data_table.Search table={@table} label="Search commands"/>
    </header>
    <data_table.Table
      table={@table}
      label="Commands"
      class="in-pane sheet-card"
      empty="There are no commands here yet."
    >
      view cell(row, field) { <Cell row={row} field={field}/> }
    </data_table.Table>
    <data_table.Footer table={@table}/>
  </div>
}

fn rows() -> List<Row> {
  all = store.vocabulary
  tallies = match store.open_clashes {
    :listed(open) => some(overview.tally_by_command(open))
    :too_many => none
  }

  browsing.commands.map(id => {
    command = all.commands[id]
    tally = if tallies is some(counted) { some(counted.get(id) else Tally {}) } else { none }
    Row {
      id,
      label: labels.label(id),
      phrase: command.phrase.text(),
      action: command.action,
      context: contexts.path(all.contexts, command.context),
      ways: readings.count(all, command.phrase),
      exact: tally?.exact,
      guesses: tally?.guesses,
    }
  })
}

view Cell(row: Row, field: Str) {
  command = store.vocabulary.commands.get(row.id) else return

  match field {
    "label" => <Tag label={row.label}/>
    "phrase" => <PhraseText phrase={command.phrase}/>
    "action" => <ActionText action={row.action}/>
    "context" => <div>
      <span class="muted">{row.context}</span><SourceText all={store.vocabulary} id={row.id}/>
    </div>
    "ways" => "{row.ways.with_commas()}{if row.ways == readings.countless { "+" } else { "" }}"
    "exact" => if (row.exact, row.guesses) is (some(exact), some(guesses)) {
      if exact > 0 {
        <span class="badge danger">{exact.with_noun("clash", "clashes")}</span>
      }
      if guesses > 0 {
        <span class="badge guessed">{guesses.with_noun("guess", "guesses")}</span>
      }
    } else {
      <span class="muted">"not counted"</span>
    }
    else => <CommandButtons id={row.id}/>
  }
}
