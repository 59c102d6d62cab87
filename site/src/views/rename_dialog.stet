// Offers safer words for a command. It has no text field, so a spoken digit picks an offer.
import widgets/dialog
import ../dialogs
import ../rules/clash { Clash }
import ../rules/clashes { Index }
import ../rules/contexts { Id }
import ../rules/labels
import ../rules/renaming { Target, Verdict }
import ../rules/vocabulary { Command }
import ../store
import ./clash_card { KindBadge }
import ./parts { PhraseText, Tag }

pub view RenameDialog(id: Id, command: Command) {
  var chosen: Size = 0
  live targets = renaming.targets(command.phrase)
  live others = Index.without(store.vocabulary, id)
  live advice =
    renaming.advise(store.vocabulary, id, @targets[@chosen], store.current.spare_words, @others)

  fn accept(offer: Verdict) {
    (renamed_id, renamed) = (id, Command { ..command, phrase: offer.phrase })
    dialogs.close()
    store.attempt(
      "Renamed it to “{offer.phrase}”.",
      (edit all) => all.save_command(renamed_id, renamed),
    )
  }

  fn press(key: Str) {
    if key == "ArrowRight" { @chosen = (@chosen + 1) % @targets.size }
    if key == "ArrowLeft" { @chosen = (@chosen + @targets.size - 1) % @targets.size }
    if key.to_int() is some(number) and @advice.offers.get(number - 1) is some(offer) {
      accept(copy offer)
    }
  }

  <dialog.Dialog
    class="roomy"
    aria-label="Rename"
    on.close={dialogs.close()}
    on.keydown={if not (event.ctrl or event.meta or event.alt) { press(event.key) }}
  >
    <div class="stack">
      <h2>"Rename "<PhraseText phrase={command.phrase}/></h2>
      <div class="row">
        <span class="muted">"Replace"</span>
        <div class="segmented" role="group" aria-label="What to replace">
          for at, target in @targets key at {
            <button aria-pressed={at == @chosen} on.click={@chosen = at}>
              {describe(target, command)}
            </button>
          }
        </div>
        if @targets.size > 1 { <span class="muted"><kbd>"←"</kbd>" "<kbd>"→"</kbd></span> }
      </div>
      <p class="muted">{introduction(@advice.offers.size)}</p>
      <div class="offers">
        for at, offer in @advice.offers key offer.word {
          <button class="plain offer" on.click={accept(offer)}>
            <Tag label="{at + 1}"/>" "<PhraseText phrase={offer.phrase}/>
          </button>
        }
      </div>
      if not @advice.turned_down.is_empty() { <TurnedDown id={id} verdicts={@advice.turned_down}/> }
      <div class="row"><button class="end" on.click={dialogs.close()}>"Cancel"</button></div>
    </div>
  </dialog.Dialog>
}

fn describe(target: Target, command: Command) -> Text {
  if target.from == target.to {
    "nothing, and add a word in front"
  } else {
    target.words(command.phrase)
  }
}

fn introduction(offers: Size) -> Str {
  if offers > 0 {
    return "With any of these spare words, it has no clash and no guessed sound-alike."
  }

  if store.current.spare_words.is_empty() {
    return "You have no spare words yet. Add some under Spare words."
  }

  "None of your spare words is safe here. Replace another part, or add more under Spare words."
}

view TurnedDown(id: Id, verdicts: [Verdict]) {
  <h3>"Turned down"</h3>
  <ul>
    for verdict in verdicts key verdict.word {
      clash = verdict.clash else continue
      <li>
        <span class="spoken">{verdict.word}</span>" "
        <KindBadge kind={clash.kind}/>" "
        <span class="muted">{reason(id, clash)}</span>
      </li>
    }
  </ul>
}

fn reason(id: Id, clash: Clash) -> Text {
  other = if clash.whole.command == id { clash.parts[0] } else { clash.whole }
  match clash.kind {
    :duplicate if clash.is_internal() => "“{other.said()}” would have two readings."
    :duplicate => "“{other.said()}” is already command {labels.label(other.command)}."
    :chain => "“{clash.whole.said()}” would also be “{clash.parts[0].said()}” and then “{clash.parts[1].said()}”."
    :sound_alike =>
      "It may sound like “{other.said()}”, which is command {labels.label(other.command)}."
  }
}
