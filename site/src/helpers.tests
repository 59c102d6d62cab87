// Steps that many page tests take.
import json
import test_tabs { BrowserTab, css, open_blank_tab }
import ./rules/importing { Chosen }
import ./rules/register { Register }
import ./rules/vocabulary { Vocabulary }

// Opens the page on a register of the test's own, in place of the sample.
pub fn open_with(all: Vocabulary, spare_words: Str = "") -> BrowserTab {
  var saved = Register()
  saved.revise(all)
  saved.add_spare_words(spare_words)
  tab = open_blank_tab()
  tab.store(:local, "register", json.encode(saved))
  tab.visit("/")
  tab
}

pub fn heading(tab: BrowserTab) -> Text { tab.texts(css("main h2")).join("") }

// Opens the import's preview of these files.
pub fn choose(tab: BrowserTab, files: [Chosen]) {
  for file in files {
    tab.add_file(file.name, "text/plain", if file.text is some(text) { text.bytes } else { [0xff] })
  }

  tab.click("Import files")
  tab.drop_files(css(".chooser"), files.map(file => file.name[..]))
}

pub fn import_files(tab: BrowserTab, files: [Chosen]) {
  choose(tab, files)
  tab.click("Import")
}
