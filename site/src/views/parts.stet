// Small pieces that many views draw.
import ../rules/phrase { Phrase }

pub view PhraseText(phrase: Phrase) {
  <span class="spoken">
    for at, mark in phrase.marks key at {
      {phrase.space_before(at)}
      match mark {
        :word(word) => "{word}"
        :slot(_) => <span class="slot">{mark.text()}</span>
        :sign(_) => <span class="sign">{mark.text()}</span>
      }
    }
  </span>
}

pub view ActionText(action: Str) {
  if action.is_empty() { <span class="muted">"no action"</span> } else { <code>{action}</code> }
}

pub view Tag(label: Str) {
  <span class="tag">{label}</span>
}
