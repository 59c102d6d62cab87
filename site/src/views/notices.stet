// What the page says above its lists: that something isn't saved or can't be read, that there are
// too many clashes, that this is the sample, or that there's nothing here yet.
import ../backups
import ../dialogs
import ../rules/limit { too_many_text }
import ../store

pub view Notice() {
  if store.is_unsaved {
    <div class="notice damaged" role="alert">
      <p>
        "Your latest changes aren’t saved, so download them before you leave. This browser’s storage may be full, or another tab may have saved since."
      </p>
      <button class="small" on.click={backups.download()}>"Download these changes"</button>
      <button class="small" on.click={store.save_again()}>"Try saving again"</button>
    </div>
  }

  if store.all_clashes is :too_many {
    <div class="notice damaged" role="alert">
      <p>
        <strong>{too_many_text("There are more than")}</strong>
        " If some contexts take turns, as applications do, edit them to have the same group, such as “app”. Or undo your last change, remove files under Files, or delete contexts or commands."
      </p>
    </div>
  }

  if backups.has_set_aside and not store.is_unreadable {
    <div class="notice damaged">
      <p>"What this browser had saved earlier couldn’t be read, and has been set aside."</p>
      <button class="small" on.click={backups.download_unreadable()}>
        "Download what was saved"
      </button>
      <button class="small" on.click={backups.delete_set_aside()}>"Delete what was saved"</button>
    </div>
  }

  if store.is_unreadable {
    <div class="notice damaged" role="alert">
      <p>
        "What this browser had saved can’t be read, so this is the sample. Download it before you change anything."
      </p>
      <button class="small" on.click={backups.download_unreadable()}>
        "Download what was saved"
      </button>
    </div>
  } else if store.vocabulary == store.sample_register.vocabulary {
    <div class="notice">
      <p>
        <strong>"Which of your voice commands get in each other’s way?"</strong>
        " This is a sample register, with some clashes to sort out."
      </p>
      <button class="small" on.click={backups.start_empty()}>"Start your own"</button>
    </div>
  } else if store.vocabulary.commands.is_empty() {
    <div class="notice">
      <p>
        <strong>"There are no commands yet."</strong>
        " Import your Talon files. Or add a context for each application and a word list for each slot, and then paste yours in."
      </p>
      <button class="small" on.click={dialogs.open(:paste)}>"Paste your commands"</button>
    </div>
  }
}
