// Takes the whole register out of the browser, or puts another in its place.
import browser
import json
import storage
import widgets/dialog
import widgets/toasts
import ./browsing
import ./picking
import ./rules/contexts { everywhere }
import ./rules/register { Register }
import ./store

// The register's slot moves text that it can't read to this key, when it saves over it.
const set_aside_key = "{store.storage_key}.unread"

live set_aside = storage.slot(set_aside_key, "", from_text: as_it_is)

pub live has_set_aside = @set_aside.found is not none

fn as_it_is(text: Str) -> Text? { text }

pub fn download() {
  Files.download(File([json.pretty(json.encode(store.current))], "spoken-commands.json"))
}

// Offers the saved text that couldn't be read, so that it can be mended and opened.
pub fn download_unreadable() {
  key = if store.is_unreadable { store.storage_key } else { set_aside_key }
  Files.download(File([Storage.get(:local, key) else ""], "spoken-commands-damaged.json"))
}

pub action delete_set_aside() {
  skip if running

  detail = "Undo can’t bring it back, so download it first if you may want it."
  if await dialog.confirm(
    "Delete what couldn’t be read?",
    detail,
    accept: "Delete it",
    is_destructive: true,
  ) {
    _ = Storage.set(:local, set_aside_key, none)
  }
}

pub action open(file: File) {
  queue if running

  opened = register.read(await Files.read_text(file) else "") catch e {
    toasts.show("That file isn’t a register. {e.message}", kind: :error, duration: 0s)
    return
  }

  await replace_with(opened, "Opened the backup.")
}

pub action start_empty() {
  skip if running

  await replace_with(Register(), "Started an empty register.")
}

pub action load_sample() {
  skip if running

  await replace_with(store.sample_register, "Loaded the sample.")
}

// Undo doesn't outlast a reload, so it asks before replacing anything of the person's own.
fn replace_with(next: Register, notice: Str) {
  has_own_work = store.current != store.sample_register and store.current != Register()
  detail = "Its commands, contexts, word lists and spare words all go. Download a backup first if you may want them."
  if has_own_work
      and not await dialog.confirm(
        "Replace your register?",
        detail,
        accept: "Replace",
        is_destructive: true,
      ) {
    return
  }

  store.change_register((edit it) => it = copy next) catch e { return store.report(e) }
  picking.clear()
  browsing.choose_context(everywhere)
  store.announce(notice)
}
