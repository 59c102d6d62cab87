// The word lists, each with its entries and the commands that it fills.
import icons { Icon }
import ../dialogs
import ../rules/clashes
import ../rules/labels
import ../rules/limit { too_many_text }
import ../rules/word_lists { Entry, WordList }
import ../store
import ./parts { Tag }

const entries_shown = 40
const pairs_shown = 8

pub view ListCards() {
  live lists = store.vocabulary.lists

  <div class="panel">
    <header>
      <hgroup>
        <h2>{@lists.size.with_noun("word list", "word lists")}</h2>
        <p>"A list’s name in braces is a slot in a phrase, which any of its entries can fill."</p>
      </hgroup>
      <button on.click={dialogs.new_list()}><Icon name={icons.plus}/>"New word list"</button>
    </header>
    for name in @lists.keys().sorted() {
      list = @lists.get(name) else continue
      <ListCard name={name} list={list}/>
    }
    if @lists.is_empty() {
      <div class="empty">
        <Icon name={icons.braces}/><p>"Numbers, letters and directions make good first lists."</p>
      </div>
    }
  </div>
}

view ListCard(name: Str, list: WordList) {
  live users = store.vocabulary.commands_using(name).size
  live confusion = confusion_in(list.entries)

  <article class="sheet-card">
    <header>
      <Tag label={labels.label(list.id)}/>
      <h3>"\{{name}}"</h3>
      <p class="muted">
        "{list.entries.size.with_noun("entry", "entries")}, in {@users.with_noun("command", "commands")}"
      </p>
      <button
        class="ghost icon small"
        aria-label="Edit {name}"
        data-tip="Edit"
        on.click={dialogs.edit_list(list.id)}
      >
        <Icon name={icons.pencil}/>
      </button>
    </header>
    <ul class="chips">
      for at, entry in list.entries if at < entries_shown key entry.spoken {
        <li>
          <span class="spoken">{entry.spoken}</span>
          if entry.value != entry.spoken { " " <code>{entry.value}</code> }
        </li>
      }
      if list.entries.size > entries_shown {
        <li class="more muted">"and {list.entries.size - entries_shown} more"</li>
      }
    </ul>
    if @confusion is some(note) {
      <p class="confusable">
        <span class="badge guessed">"Guess"</span>" {note}"
      </p>
    }
  </article>
}

fn confusion_in(entries: [Entry]) -> Text? {
  pairs = clashes.confusable_entries(entries) catch _ {
    return too_many_text("More than", counted: "pairs may sound alike")
  }

  if pairs.is_empty() { none } else { "These may sound alike: {describe(pairs)}." }
}

fn describe(pairs: [(Text, Text)]) -> Text {
  named = pairs[..min(pairs.size, pairs_shown)].map(((a, b)) => "{a} ≈ {b}").join(", ")
  if pairs.size > pairs_shown { "{named}, and {pairs.size - pairs_shown} more" } else { named }
}
