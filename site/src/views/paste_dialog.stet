// Adds many commands at once. Lines that can't be read stay in the box, to be mended.
import ../browsing
import ../dialogs
import ../rules/pasting { Outcome }
import ../store
import ./form { ContextField, FormDialog }

pub view PasteDialog() {
  var lines = ""
  var context = browsing.context
  var outcome = Outcome {}
  var problem = ""

  fn add() {
    (typed, chosen) = (copy @lines, @context)
    @outcome = store.paste(chosen, typed) catch e {
      @problem = e.message
      return
    }

    @problem = to_mend(@outcome)
    @lines = @outcome.refused.map(it => copy it.line).join("\n")
    if @lines.is_empty() { dialogs.close() }
  }

  <FormDialog
    title="Paste commands"
    accept="Add"
    problem={@problem}
    has_typing={not @lines.is_blank()}
    on.save={add()}
  >
    <label>
      "Commands"
      <textarea
        class="lines"
        autofocus
        spellcheck="false"
        placeholder="save file: ctrl-s"
        value={edit @lines}
      ></textarea>
    </label>
    <p class="hint muted">
      "Write one to a line: the phrase, a colon and the action. A line that begins with # is skipped."
    </p>
    <ContextField
      label="Active in"
      context={edit @context}
      choices={store.vocabulary.contexts.keys()}
    />
    for at, refused in @outcome.refused key at {
      <p class="refused"><code>{refused.line}</code>" {refused.reason}"</p>
    }
  </FormDialog>
}

fn to_mend(outcome: Outcome) -> Text {
  if outcome.refused.is_empty() { return "" }
  "{outcome.refused.size.with_noun("line needs", "lines need")} mending."
}
