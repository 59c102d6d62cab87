// Offers safer words for a command. It has no text field, so a spoken digit picks an offer.
import worker
import widgets/dialog
import ../dialogs
import ../rules/clash { Clash }
import ../rules/clashes { Index }
import ../rules/contexts { Id }
import ../rules/labels
import ../rules/renaming { Advice, Target, Verdict }
import ../rules/vocabulary { Command, Vocabulary }
import ../store
import ./clash_card { KindBadge }
import ./parts { PhraseText, Tag }

// A digit that's said in one breath with Rename waits this long for its offer.
const patience = 1s

type Work = under_way | done(Advice) | no_worker

// All that the advice depends on.
data Question { all: Vocabulary, id: Id, target: Target, spare_words: List<Text> }

fn Question.answer(self) -> Advice {
  renaming.advise(@all, @id, @target, @spare_words, Index.without(@all, @id))
}

pub view RenameDialog(id: Id, command: Command) {
  var chosen: Size = 0
  live targets = renaming.targets(command.phrase)
  var latest: (Question, Work)? = none
  live question = Question {
    all: store.vocabulary,
    id,
    target: @targets[@chosen],
    spare_words: store.current.spare_words,
  }

  live work: Work = if @latest is some((asked, outcome)) and asked == @question {
    outcome
  } else {
    :under_way
  }

  // Even one word can take many seconds, so they're tried in a worker, which ends with the dialog.
  task consult {
    restart on @question

    asked = copy @question
    answer = await worker.run(() => asked.answer())
    @latest = (asked, if answer is some(advice) { :done(advice) } else { :no_worker })
  }

  fn accept(offer: Verdict) {
    (renamed_id, renamed) = (id, Command { ..command, phrase: offer.phrase })
    dialogs.close()
    store.attempt(
      "Renamed it to “{offer.phrase}”.",
      (edit all) => all.save_command(renamed_id, renamed),
    )
  }

  action pick(number: Int) {
    restart if running

    asked = copy @question
    if @work is :under_way {
      await race(
        () => {
          await until @latest is some((answered, _)) and answered == asked
        },
        () => await sleep(patience),
      )
    }

    if @question == asked
        and @work is :done(advice)
        and advice.offers.get(number - 1) is some(offer) {
      accept(copy offer)
    }
  }

  fn press(key: Str) {
    if key == "ArrowRight" { @chosen = (@chosen + 1) % @targets.size }
    if key == "ArrowLeft" { @chosen = (@chosen + @targets.size - 1) % @targets.size }
    if key.to_int() is some(number) { pick(number) }
  }

  <dialog.Dialog
    class="roomy"
    aria-label="Rename"
    on.close={dialogs.close()}
    on.keydown={if not (event.ctrl or event.meta or event.alt) { press(event.key) }}
  >
    <div class="stack">
      <h2>"Rename "<PhraseText phrase={command.phrase}/></h2>
      <div class="row">
        <span class="muted">"Replace"</span>
        <div class="segmented" role="group" aria-label="What to replace">
          for at, target in @targets key at {
            <button aria-pressed={at == @chosen} on.click={@chosen = at}>
              {describe(target, command)}
            </button>
          }
        </div>
        if @targets.size > 1 { <span class="muted"><kbd>"←"</kbd>" "<kbd>"→"</kbd></span> }
      </div>
      match @work {
        :under_way => <p class="row muted" role="status">
          <span class="spinner"></span>"Trying your spare words…"
        </p>
        :no_worker => <div class="row" role="alert">
          <p>
            "Your spare words can’t be tried in the background, perhaps because you’re offline."
          </p>
          <button on.click={@latest = (@question, :done(@question.answer()))}>
            "Try them anyway, which may freeze the page"
          </button>
        </div>
        :done(advice) => {
          <p class="muted">{introduction(advice.offers.size)}</p>
          <div class="offers">
            for at, offer in advice.offers key offer.word {
              <button class="plain offer" on.click={accept(offer)}>
                <Tag label="{at + 1}"/>" "<PhraseText phrase={offer.phrase}/>
              </button>
            }
          </div>
          if not advice.turned_down.is_empty() {
            <TurnedDown id={id} verdicts={advice.turned_down}/>
          }
        }
      }
      <div class="row"><button class="end" on.click={dialogs.close()}>"Cancel"</button></div>
    </div>
  </dialog.Dialog>
}

fn describe(target: Target, command: Command) -> Text {
  if target.from == target.to {
    "nothing, and add a word in front"
  } else {
    target.words(command.phrase)
  }
}

fn introduction(offers: Size) -> Str {
  if offers > 0 {
    return "With any of these spare words, it has no clash and no guessed sound-alike."
  }

  if store.current.spare_words.is_empty() {
    return "You have no spare words yet. Add some under Spare words."
  }

  "None of your spare words is safe here. Replace another part, or add more under Spare words."
}

view TurnedDown(id: Id, verdicts: [Verdict]) {
  <h3>"Turned down"</h3>
  <ul>
    for verdict in verdicts key verdict.word {
      clash = verdict.clash else continue
      <li>
        <span class="spoken">{verdict.word}</span>" "
        <KindBadge kind={clash.kind}/>" "
        <span class="muted">{reason(id, clash)}</span>
      </li>
    }
  </ul>
}

fn reason(id: Id, clash: Clash) -> Text {
  other = if clash.whole.command == id { clash.parts[0] } else { clash.whole }
  match clash.kind {
    :duplicate if clash.is_internal() => "“{other.said()}” would have two readings."
    :duplicate => "“{other.said()}” is already command {labels.label(other.command)}."
    :chain => "“{clash.whole.said()}” would also be “{clash.parts[0].said()}” and then “{clash.parts[1].said()}”."
    :sound_alike =>
      "It may sound like “{other.said()}”, which is command {labels.label(other.command)}."
  }
}
