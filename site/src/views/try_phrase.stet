// Shows what saying something would do.
import icons { Icon }
import ../place
import ../rules/clashes { Index, TooMany, max_listed }
import ../rules/contexts
import ../rules/hearing { Hearing }
import ../rules/words { Refusal }
import ../store
import ./clash_card { KindBadge, ReadingRow }

type Outcome = heard(List<Hearing>) | refused(message: Text)

pub view TryPhrase() {
  var typed = ""
  live index = Index.without(store.vocabulary, store.vocabulary.next_id)
  live outcome = try_out(@typed, @index)

  <div class="panel">
    <header>
      <hgroup>
        <h2>"What would this do?"</h2>
        <p>{scope()}</p>
      </hgroup>
    </header>
    <input
      aria-label="Something to say"
      placeholder="Type or dictate a phrase"
      autocomplete="off"
      spellcheck="false"
      value={edit @typed}
    />
    match @outcome {
      :refused(message) => <div class="empty"><Icon name={icons.mic}/><p>{message}</p></div>
      :heard(hearings) => {
        for at, one in hearings key at {
          <HearingCard hearing={one} shows_entries={is_heard_twice(one, hearings)}/>
        }
        if hearings.is_empty() {
          <div class="empty">
            <Icon name={icons.circle_check}/>
            <p>"No command answers to that, and nor do any two in a row."</p>
          </div>
        }
      }
    }
  </div>
}

fn scope() -> Text {
  if place.context == contexts.everywhere {
    return "It’s tried against all your commands. Choose a context to narrow that."
  }

  "It’s tried against every command that can be active in {contexts.path(store.vocabulary.contexts, place.context)}."
}

fn try_out(typed: Str, index: Index) -> Outcome {
  :heard(hearing.hear(store.vocabulary, words.split(typed), place.context, index) catch e {
    return :refused(match e {
      Refusal(refused) => refused.message
      TooMany(_) => "These words are in more than {max_listed.with_commas()} clashes, which is too many to list. Choose a context to narrow that."
    })
  })
}

fn is_heard_twice(one: Hearing, hearings: [Hearing]) -> Bool {
  one.kind == :duplicate
    and hearings.count(
      it => it.kind == :duplicate and it.readings[0].command == one.readings[0].command
    ) > 1
}

view HearingCard(hearing: Hearing, shows_entries: Bool) {
  live said = hearing.readings.map(it => "“{it.said()}”").join(" and then ")

  <article class="sheet-card">
    <p>
      if hearing.kind == :duplicate {
        <span class="badge success">"One command"</span>
      } else {
        <KindBadge kind={hearing.kind}/>
      }
      if hearing.kind.is_guess() { " It may be misheard as " } else { " It’s heard as " }
      "{@said}, {contexts.describe(store.vocabulary.contexts, hearing.situation)}."
    </p>
    <ul>
      for at, reading in hearing.readings key at {
        <ReadingRow
          all={store.vocabulary}
          reading={reading}
          place={if hearing.kind == :chain { at + 1 } else { 0 }}
          has_buttons
          shows_entries={shows_entries}
        />
      }
    </ul>
  </article>
}
