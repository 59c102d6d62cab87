// One clash: its example, the commands that claim it, and where that happens.
import ../rules/clash { Clash, Kind }
import ../rules/contexts
import ../rules/labels
import ../rules/readings { Reading }
import ../rules/vocabulary { Vocabulary }
import ./diagram { BothReadings, BothSounds }
import ./parts { ActionText, PhraseText, Tag }

pub view ClashCard(all: Vocabulary, clash: Clash, number: Str, children: view()) {
  <article class="clash sheet-card" class.is-guess={clash.kind.is_guess()}>
    <header>
      <Tag label={number}/>
      <KindBadge kind={clash.kind}/>
      <p class="muted">{explanation(all, clash)}</p>
      children()
    </header>
    <div class="example">
      if clash.kind.is_guess() {
        <BothSounds clash={clash}/>
      } else {
        <BothReadings clash={clash}/>
      }
    </div>
    <ul>
      <ReadingRow all={all} reading={clash.whole} place={0}/>
      for at, part in clash.parts key at { <ReadingRow all={all} reading={part} place={at + 1}/> }
    </ul>
  </article>
}

pub view KindBadge(kind: Kind) {
  match kind {
    :duplicate => <span class="badge danger">"Duplicate"</span>
    :chain => <span class="badge hue-4">"Two in a row"</span>
    :sound_alike => <span class="badge warning">"Guess"</span>
  }
}

fn explanation(all: Vocabulary, clash: Clash) -> Text {
  trouble = match clash.kind {
    :duplicate => "Two commands answer to this"
    :chain => "This is one command, and also two"
    :sound_alike if clash.slip is none => "These may sound the same"
    :sound_alike => "These may be one sound apart"
  }

  "{trouble}, in {contexts.describe(all.contexts, clash.situation)}."
}

// `place` gives the row the color that its reading has in the diagram.
pub view ReadingRow(all: Vocabulary, reading: Reading, place: Size) {
  command = all.commands.get(reading.command) else return

  <li class="reading place-{place}">
    <Tag label={labels.label(reading.command)}/>
    <div>
      <div class="phrase"><PhraseText phrase={command.phrase}/></div>
      <div class="effect">
        <ActionText action={reading.action(all)}/>
        <span class="muted">" · {contexts.path(all.contexts, command.context)}"</span>
      </div>
    </div>
  </li>
}
