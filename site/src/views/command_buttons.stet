import icons { Icon }
import ../dialogs
import ../rules/contexts { Id }
import ../rules/labels

// The buttons at the end of a command's row.
pub view CommandButtons(id: Id) {
  <span class="buttons">
    <button
      class="ghost icon small"
      aria-label="Rename {labels.label(id)}"
      data-tip="Rename with a safer word"
      on.click={dialogs.open(:rename(id))}
    >
      <Icon name={icons.wand_sparkles}/>
    </button>
    <button
      class="ghost icon small"
      aria-label="Edit {labels.label(id)}"
      data-tip="Edit"
      on.click={dialogs.edit_command(id)}
    >
      <Icon name={icons.pencil}/>
    </button>
  </span>
}
