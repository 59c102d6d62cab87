// One clash: its example, the commands that claim it, and where that happens.
import ../rules/clash { Clash, Kind }
import ../rules/contexts
import ../rules/labels
import ../rules/overview
import ../rules/readings { Reading }
import ../rules/vocabulary { Vocabulary }
import ./command_buttons { CommandButtons }
import ./diagram { BothReadings, BothSounds }
import ./parts { ActionText, PhraseText, SourceText, Tag }

// A card with no `number` is a preview, which has no buttons and no other phrases.
pub view ClashCard(all: Vocabulary, clash: Clash, number: Str? = none, children: view()) {
  <article class="clash sheet-card" class.is-guess={clash.kind.is_guess()}>
    <header>
      if number is some(label) { <Tag label={label}/> }
      <KindBadge kind={clash.kind}/>
      <p class="muted">{explanation(all, clash)}</p>
      children()
    </header>
    <div class="example">
      if clash.kind.is_guess() {
        <BothSounds clash={clash}/>
      } else {
        <BothReadings clash={clash}/>
      }
      if number is not none { <OtherPhrases all={all} clash={clash}/> }
    </div>
    <ul class="readings">
      for at, reading in clash.readings() key at {
        <ReadingRow
          all={all}
          reading={reading}
          ink={at}
          has_buttons={number is not none}
          shows_entries={clash.is_internal()}
        />
      }
    </ul>
  </article>
}

view OtherPhrases(all: Vocabulary, clash: Clash) {
  live coverage = overview.coverage(all, clash)

  if not @coverage.others.is_empty() {
    <div class="others">
      <p class="muted">
        if clash.kind.is_guess() {
          "The same mark covers these guesses"
        } else {
          "The same mark covers"
        }
      </p>
      <ul class="chips">
        for at, other in @coverage.others key at {
          <li>
            <span class="spoken">{other.whole.said()}</span>
            if clash.kind.is_guess() {
              " "<span class="alike" role="img" aria-label="may sound like">"≈"</span>" "
              <span class="spoken">{other.rival_said()}</span>
            }
          </li>
        }
        if @coverage.has_more { <li class="more muted">"and more"</li> }
      </ul>
    </div>
  }
}

pub view KindBadge(kind: Kind) {
  match kind {
    :duplicate => <span class="badge danger">"Duplicate"</span>
    :chain => <span class="badge hue-4">"Two in a row"</span>
    :sound_alike => <span class="badge guessed">"Guess"</span>
  }
}

fn explanation(all: Vocabulary, clash: Clash) -> Text {
  trouble = match clash.kind {
    :duplicate if clash.is_internal() => "One command has two readings of this"
    :duplicate => "Two commands answer to this"
    :chain => "This is one command, and also two"
    :sound_alike if clash.slip is none => "These may sound the same"
    :sound_alike => "These may be one sound apart"
  }

  "{trouble}, {contexts.describe(all.contexts, clash.situation)}."
}

// `ink` gives the row the color that its reading has in the diagram. Two readings of one command
// can have the same action, so their rows show the entries too.
pub view ReadingRow(
  all: Vocabulary,
  reading: Reading,
  ink: Size,
  has_buttons: Bool,
  shows_entries: Bool = false,
) {
  command = all.commands.get(reading.command) else return

  <li class="reading ink-{ink}">
    <Tag label={labels.label(reading.command)}/>
    <div>
      <div class="phrase"><PhraseText phrase={command.phrase}/></div>
      if shows_entries { <div class="entries">{entries_text(reading)}</div> }
      <div class="effect">
        <ActionText action={reading.action(all)}/>
        <span class="muted">" · {contexts.path(all.contexts, command.context)}"</span>
      </div>
      <SourceText all={all} id={reading.command}/>
    </div>
    if has_buttons { <CommandButtons id={reading.command}/> }
  </li>
}

fn entries_text(reading: Reading) -> Text {
  entries = reading.fillings().map(it => "“{it.entry}” from {it.list}")
  if entries.is_empty() { "No entry is taken" } else { entries.join(", then ") }
}
