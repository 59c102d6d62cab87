import icons { Icon }
import uploads
import widgets/menus
import ../backups
import ../dialogs
import ../store

pub view TopBar() {
  <header id="top">
    <h1><Icon name={icons.audio_lines}/>"Spoken Command Register"</h1>
    <div class="row">
      <button
        class="ghost icon"
        aria-label="Undo"
        data-tip="Undo"
        disabled={not store.can_undo}
        on.click={store.go_back()}
      >
        <Icon name={icons.undo_2}/>
      </button>
      <button
        class="ghost icon"
        aria-label="Redo"
        data-tip="Redo"
        disabled={not store.can_redo}
        on.click={store.go_forward()}
      >
        <Icon name={icons.redo_2}/>
      </button>
      <button
        class="ghost icon"
        aria-label="Download a backup"
        data-tip="Download a backup"
        on.click={backups.download()}
      >
        <Icon name={icons.download}/>
      </button>
      <uploads.FileButton
        class="ghost icon"
        aria-label="Open a backup"
        data-tip="Open a backup"
        accept=".json"
        multiple={false}
        on.files={for file in value { backups.open(file) }}
      >
        <Icon name={icons.folder_open}/>
      </uploads.FileButton>
      <MoreMenu/>
      <div class="row">
        <button on.click={dialogs.open(:import_files)}>
          <Icon name={icons.file_input}/>"Import files"
        </button>
        <button class="primary" on.click={dialogs.new_command()}>
          <Icon name={icons.plus}/>"New command"
        </button>
      </div>
    </div>
  </header>
}

view MoreMenu() {
  <menus.Menu class="ghost icon" aria-label="More">
    view label() { <Icon name={icons.ellipsis}/> }
    <menus.MenuItem on.click={dialogs.open(:paste)}>"Paste commands"</menus.MenuItem>
    <menus.MenuItem on.click={backups.start_empty()}>"Start empty"</menus.MenuItem>
    <menus.MenuItem on.click={backups.load_sample()}>"Load the sample"</menus.MenuItem>
    <menus.MenuItem on.click={dialogs.open(:help)}>"Help"</menus.MenuItem>
  </menus.Menu>
}
