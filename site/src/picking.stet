// Picks a row when its label is typed, which a voice user does by spelling it.
import ./browsing
import ./rules/clash { Key }
import ./rules/contexts { Id }
import ./rules/labels
import ./store

// A stray letter is forgotten after this long, so that it can't spoil the next label.
const patience = 4s

pub type Pick = command(Id) | context(Id) | list(Id) | clash(Key) | spare_word(Text) | file(Text)

var chosen: Pick? = none
pub var typed = ""
pub var unknown_label: Text? = none

// Every row that can be picked just now, by its label.
live rows: Map<Text, Pick> = Map.of(lettered_rows() + numbered_rows(), row => copy row)

// A pick ends when its row goes, so that no key can act on a row that's no longer there.
pub live label: Text? = @rows.keys().first_where(it => @rows.get(it) == @chosen)
pub live picked: Pick? = if @label is none { none } else { @chosen }

fn lettered_rows() -> List<(Text, Pick)> {
  all = store.vocabulary
  all.commands.keys().map(id => (labels.label(id), Pick.command(id)))
    + all.contexts.keys().map(id => (labels.label(id), Pick.context(id)))
    + all.lists.values().map(list => (labels.label(list.id), Pick.list(list.id)))
}

fn numbered_rows() -> List<(Text, Pick)> {
  picks: List<Pick> = match browsing.tab {
    :clashes => browsing.shown_clashes.map(found => Pick.clash(found.key()))
    :spare_words => store.current.spare_words.map(word => Pick.spare_word(word))
    :files => store.current.sources.files.map(name => Pick.file(name))
    else => []
  }

  List.filled_by(picks.size, at => (labels.number(at, picks.size), copy picks[at]))
}

// Returns false for a key that can't be part of a label.
pub fn press(key: Str) -> Bool {
  if key.size != 1 or key[0] is not 'a'..='z' | '0'..='9' { return false }
  goes_on = not @typed.is_empty() and @typed[0].is_digit() == key[0].is_digit()
  entered = if goes_on { @typed + key } else { Text(key) }
  clear()
  if @rows.get(entered) is some(row) {
    pick(copy row)
  } else if is_unfinished(entered) {
    @typed = entered
    forget_after_a_pause()
  } else {
    @unknown_label = entered
  }

  true
}

// An unknown label is heard out, or else its last letter would be taken for the start of another.
fn is_unfinished(entered: Str) -> Bool {
  if not entered[0].is_digit() { return not labels.is_complete(entered) }
  entered.size < "{numbered_rows().size}".size
}

action forget_after_a_pause() {
  restart if running

  await sleep(patience)
  @typed = ""
}

fn pick(row: Pick) {
  @chosen = row
  if row is :context(id) { browsing.choose_context(id) }
  if row is :list(_) { browsing.choose_tab(:lists) }
  Window.focus_match("main .tag.is-picked", 0)
}

pub fn clear() {
  @chosen = none
  @typed = ""
  @unknown_label = none
}
