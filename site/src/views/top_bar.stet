import icons { Icon }
import ../dialogs
import ../store

pub view TopBar() {
  <header id="top">
    <h1><Icon name={icons.audio_lines}/>"Spoken Command Register"</h1>
    <div class="row">
      <button
        class="ghost icon"
        aria-label="Undo"
        data-tip="Undo"
        disabled={not store.can_undo}
        on.click={store.go_back()}
      >
        <Icon name={icons.undo_2}/>
      </button>
      <button
        class="ghost icon"
        aria-label="Redo"
        data-tip="Redo"
        disabled={not store.can_redo}
        on.click={store.go_forward()}
      >
        <Icon name={icons.redo_2}/>
      </button>
      <button class="primary" on.click={dialogs.new_command()}>
        <Icon name={icons.plus}/>"New command"
      </button>
    </div>
  </header>
}
