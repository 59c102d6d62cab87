// Takes the whole register out of the browser, or puts another in its place.
import browser
import json
import widgets/dialog
import widgets/toasts
import ./picking
import ./place
import ./rules/contexts { everywhere }
import ./rules/register { Register }
import ./store

pub fn download() {
  Files.download(File([json.pretty(json.encode(store.current))], "spoken-commands.json"))
}

// Offers the saved text that couldn't be read, so that it can be mended and opened.
pub fn download_unreadable() {
  Files.download(
    File([Storage.get(:local, store.storage_key) else ""], "spoken-commands-damaged.json")
  )
}

pub action open(file: File) {
  queue if running

  opened = register.read(await Files.read_text(file) else "") catch e {
    toasts.show("That file isn’t a register. {e.message}", kind: :error, duration: 0s)
    return
  }

  await replace_with(opened, "Opened the backup.")
}

pub action start_empty() {
  skip if running

  await replace_with(Register(), "Started an empty register.")
}

pub action load_sample() {
  skip if running

  await replace_with(store.sample_register, "Loaded the sample.")
}

// Undo doesn't outlast a reload, so it asks before replacing anything of the person's own.
fn replace_with(next: Register, notice: Str) {
  has_own_work = store.current != store.sample_register and store.current != Register()
  detail = "Its commands, contexts, word lists and spare words all go. Download a backup first if you may want them."
  if has_own_work
      and not await dialog.confirm(
        "Replace your register?",
        detail,
        accept: "Replace",
        is_destructive: true,
      ) {
    return
  }

  store.change((edit it) => it = copy next) catch e { return store.report(e) }
  picking.clear()
  place.choose_context(everywhere)
  store.announce(notice)
}
