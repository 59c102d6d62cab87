// Steps that many page tests take.
import json
import test_tabs { BrowserTab, css, open_blank_tab, open_tab, wait }
import ./rules/importing { Chosen }
import ./rules/register { Register }
import ./rules/vocabulary { Vocabulary }

// Opens the page on a register of the test's own, in place of the sample.
pub fn open_with(all: Vocabulary, spare_words: Str = "") -> BrowserTab {
  var saved = Register()
  saved.set_vocabulary(all)
  saved.add_spare_words(spare_words)
  open_saved(json.encode(saved))
}

// Opens the page in a browser that had saved this text.
pub fn open_saved(text: Str) -> BrowserTab {
  tab = open_blank_tab()
  tab.store(:local, "register", text)
  tab.visit("/")
  tab
}

pub fn heading(tab: BrowserTab) -> Text { tab.texts(css("main h2")).join("") }

// Presses each of these keys, which have spaces between them.
pub fn spell(tab: BrowserTab, keys: Str) {
  for key in keys.split(' ') { tab.press(key) }
}

// Rename tries its words in a worker, whose answer only arrives once the test's clock has moved.
// That clock stands still during the work itself, so this is enough for a register of any size.
pub fn wait_for_rename() { wait(100ms) }

pub fn open_backup(tab: BrowserTab, backup: [u8]) {
  tab.add_file("backup.json", "application/json", backup)
  tab.type(css("input[type=file]"), "backup.json")
}

// Downloads a backup, and returns a tab in another browser that has opened it.
pub fn move_by_backup(tab: BrowserTab) -> BrowserTab {
  tab.click("Download a backup")
  other = open_tab("/", browser: "other")
  open_backup(other, tab.downloads()[0].body)
  other
}

// Opens the import's preview of these files.
pub fn choose(tab: BrowserTab, files: [Chosen]) {
  for file in files {
    tab.add_file(file.name, "text/plain", if file.text is some(text) { text.bytes } else { [0xff] })
  }

  tab.click("Import files")
  tab.drop_files(css(".chooser"), files.map(file => file.name[..]))
}

// How many commands the preview says are added, changed, unchanged and removed.
pub fn previewed(tab: BrowserTab) -> Text { tab.texts(css(".stats dd")).join(" ") }

pub fn import_files(tab: BrowserTab, files: [Chosen]) {
  choose(tab, files)
  tab.click("Import")
}
