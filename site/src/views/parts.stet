// Small pieces that many views draw.
import ../dialogs
import ../picking
import ../rules/contexts { Id }
import ../rules/labels
import ../rules/phrase { Phrase }
import ../rules/sources
import ../rules/vocabulary { Vocabulary }
import ../store

pub view PhraseText(phrase: Phrase) {
  <span class="spoken">
    if phrase.anchors.at_start { <span class="sign">"^"</span> }
    for at, term in phrase.terms key at {
      {phrase.space_before(at)}
      match term {
        :word(word) => "{word}"
        :slot(_) => <span class="slot">{term.text()}</span>
        :sign(_) => <span class="sign">{term.text()}</span>
      }
    }
    if phrase.anchors.at_end { <span class="sign">"$"</span> }
  </span>
}

pub view ActionText(action: Str) {
  if action.is_empty() { <span class="muted">"no action"</span> } else { <code>{action}</code> }
}

// The file and line that a command came from or stands for.
pub view SourceText(all: Vocabulary, id: Id) {
  if store.current.sources.line_of(all, id) is some(source) {
    <small class="source muted">{sources.location_text(source.file, source.line)}</small>
  }
}

// A row's label. Its row is highlighted by the style sheet while it's picked.
pub view Tag(label: Str) {
  <span
    class="tag"
    class.is-picked={picking.label == label and dialogs.shown is none}
    tabindex="-1"
    title={labels.spelled(store.vocabulary, label).map(said => "Say “{said}”")}
  >
    {label}
  </span>
}
