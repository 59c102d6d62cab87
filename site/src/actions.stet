// All that can be done by a key. The keys, the palette and the bar at the bottom share these lists.
import widgets/shortcuts { Command }
import ./backups
import ./browsing { Tab }
import ./dialogs
import ./picking { Pick }
import ./rules/clash { Key }
import ./rules/contexts { Id, everywhere }
import ./store

pub type Action =
  | edit_command(Id)
  | edit_context(Id)
  | edit_list(Id)
  | rename(Id)
  | delete_command(Id)
  | delete_context(Id)
  | delete_list(Id)
  | delete_spare_word(Text)
  | remove_file(Text)
  | set_deliberate(Key, Bool)
  | clear_pick
  | show(Tab)
  | turn_page(step: Int)
  | next_filter
  | search
  | new_command
  | new_context
  | new_list
  | paste
  | import_files
  | download
  | undo
  | redo
  | palette
  | help

// Plain letters and digits spell labels, so a shortcut that has a letter also has Shift.
pub const general: List<Command<Action>> = [
  Command { id: :show(:clashes), label: "Go to the clashes", keys: "shift+c" },
  Command { id: :show(:commands), label: "Go to all commands", keys: "shift+a" },
  Command { id: :show(:lists), label: "Go to the word lists", keys: "shift+w" },
  Command { id: :show(:spare_words), label: "Go to the spare words", keys: "shift+s" },
  Command { id: :show(:files), label: "Go to the imported files", keys: "shift+o" },
  Command { id: :show(:try_phrase), label: "Try a phrase", keys: "shift+t" },
  Command { id: :next_filter, label: "Show the next kind of clash", keys: "shift+f" },
  Command { id: :turn_page(1), label: "Next page", keys: "]" },
  Command { id: :turn_page(-1), label: "Previous page", keys: "[" },
  Command { id: :search, label: "Search the commands", keys: "/" },
  Command { id: :new_command, label: "New command", keys: "shift+n" },
  Command { id: :new_context, label: "New context", keys: "shift+x" },
  Command { id: :new_list, label: "New word list", keys: "shift+l" },
  Command { id: :paste, label: "Paste commands", keys: "shift+p" },
  Command { id: :import_files, label: "Import files", keys: "shift+i" },
  Command { id: :download, label: "Download a backup", keys: "shift+b" },
  Command { id: :undo, label: "Undo", keys: "mod+z" },
  Command { id: :redo, label: "Redo", keys: "mod+shift+z" },
  Command { id: :clear_pick, label: "Leave a row or a field", keys: "escape" },
  Command { id: :palette, label: "Find an action", keys: "mod+k" },
  Command { id: :help, label: "Help", keys: "?" },
]

var listener = shortcuts.Listener()

pub live for_picked: List<Command<Action>> = picking.picked.map(row => commands_for(row)) else []
pub live available = @for_picked + general

fn commands_for(row: Pick) -> List<Command<Action>> {
  match row {
    :command(id) => [
      editing(:edit_command(id)),
      Command { id: :rename(id), label: "Rename", keys: "shift+r" },
      deleting(:delete_command(id)),
    ]
    :context(id) if id == everywhere => []
    :context(id) => [editing(:edit_context(id)), deleting(:delete_context(id))]
    :list(id) => [editing(:edit_list(id)), deleting(:delete_list(id))]
    :spare_word(word) => [deleting(:delete_spare_word(word))]
    :file(name) => [Command { id: :remove_file(name), label: "Remove", keys: "delete" }]
    :clash(key) => {
      is_open = not store.current.marks.has(key)
      label = if is_open { "It’s deliberate" } else { "Reopen" }
      [Command { id: :set_deliberate(key, is_open), label, keys: "shift+d" }]
    }
  }
}

fn editing(id: Action) -> Command<Action> { Command { id, label: "Edit", keys: "shift+e" } }

fn deleting(id: Action) -> Command<Action> { Command { id, label: "Delete", keys: "delete" } }

// A key is part of a label if it can be, and otherwise may be a shortcut.
pub fn press(key: KeyEvent) {
  is_plain = not (key.in_text_field or key.ctrl or key.meta or key.alt or key.repeat)
  if is_plain and picking.press(key.key) {
    key.prevent_default()
  } else if @listener.press(key, @available) is some(chosen) {
    run(chosen)
  }
}

pub action run(chosen: Action) {
  overlap if running

  match chosen {
    :edit_command(id) => dialogs.edit_command(id)
    :edit_context(id) => dialogs.edit_context(id)
    :edit_list(id) => dialogs.edit_list(id)
    :rename(id) => dialogs.open(:rename(id))
    :delete_command(id) => store.remove_command(id)
    :delete_context(id) => _ = await store.remove_context(id)
    :delete_list(id) => store.attempt("Deleted the word list.", (edit all) => all.remove_list(id))
    :delete_spare_word(word) => store.remove_spare_word(word)
    :remove_file(name) => await store.remove_file(name)
    :set_deliberate(key, is_deliberate) => store.set_deliberate(key, is_deliberate)
    :clear_pick => {
      picking.clear()
      Window.focus("main")
    }
    :show(:try_phrase) => go_to_field(:try_phrase)
    :show(tab) => browsing.choose_tab(tab)
    :turn_page(step) => browsing.turn_page(step)
    :next_filter => browsing.next_filter()
    :search => go_to_field(:commands)
    :new_command => dialogs.new_command()
    :new_context => dialogs.new_context()
    :new_list => dialogs.new_list()
    :paste => dialogs.open(:paste)
    :import_files => dialogs.open(:import_files)
    :download => backups.download()
    :undo => store.go_back()
    :redo => store.go_forward()
    :palette => dialogs.open(:palette)
    :help => dialogs.open(:help)
  }
}

fn go_to_field(tab: Tab) {
  browsing.choose_tab(tab)
  Window.focus_match("main input", 0)
}
