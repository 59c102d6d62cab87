// Shows what saying something would do.
import icons { Icon }
import extra/data_table/pagination { Pagination }
import ../browsing
import ../rules/clashes { Index }
import ../rules/contexts
import ../rules/hearing { Hearing }
import ../rules/limit { TooMany, too_many_text }
import ../rules/words { Refusal }
import ../store
import ./clash_card { KindBadge, ReadingRow }

// Where contexts share their phrases, a few words can be heard in tens of thousands of ways.
const hearings_per_page = 100

type Outcome = heard(List<Hearing>) | refused(message: Text)

pub view TryPhrase() {
  var typed = ""
  live index = Index.of_all(store.vocabulary)
  live outcome = try_out(@typed, @index)

  <div class="panel">
    <header>
      <hgroup>
        <h2>"What would this do?"</h2>
        <p>{scope()}</p>
      </hgroup>
    </header>
    <input
      aria-label="Something to say"
      placeholder="Type or dictate a phrase"
      autocomplete="off"
      spellcheck="false"
      value={edit @typed}
    />
    match @outcome {
      :refused(message) => <div class="empty"><Icon name={icons.mic}/><p>{message}</p></div>
      :heard(hearings) => {
        <HearingCards key={@typed} hearings={hearings}/>
        if hearings.is_empty() {
          <div class="empty">
            <Icon name={icons.circle_check}/>
            <p>"No command answers to that, and nor do any two in a row."</p>
          </div>
        }
      }
    }
  </div>
}

fn scope() -> Text {
  if browsing.context == contexts.everywhere {
    return "It’s tried against all your commands. Choose a context to narrow that."
  }

  "It’s tried against every command that can be active in {contexts.path(store.vocabulary.contexts, browsing.context)}."
}

fn try_out(typed: Str, index: Index) -> Outcome {
  :heard(hearing.hear(store.vocabulary, words.split(typed), browsing.context, index) catch e {
    return :refused(match e {
      Refusal(refused) => refused.message
      TooMany(_) =>
        "{too_many_text("These words are in more than")} Choose a context to narrow that."
    })
  })
}

view HearingCards(hearings: [Hearing]) {
  var chosen_page = 1
  live page_count: Size = max(1, hearings.size.ceil_div(hearings_per_page))
  live page: Size = @chosen_page.clamp(1, @page_count)
  live first = (@page - 1) * hearings_per_page

  for at, one in hearings[@first..min(@first + hearings_per_page, hearings.size)] key at {
    <HearingCard hearing={one} shows_entries={is_heard_twice(one, hearings)}/>
  }

  if @page_count > 1 {
    <p class="muted">"It can be heard in {hearings.size.with_commas()} ways."</p>
    <Pagination
      page={@page}
      page_count={@page_count}
      on.change={
        @chosen_page = value
        Window.scroll_to("top")
      }
    />
  }
}

fn is_heard_twice(one: Hearing, hearings: [Hearing]) -> Bool {
  one.kind == :one_command
    and hearings.count(
      it => it.kind == :one_command and it.readings[0].command == one.readings[0].command
    ) > 1
}

view HearingCard(hearing: Hearing, shows_entries: Bool) {
  live said = hearing.readings.map(it => "“{it.said()}”").join(" and then ")

  <article class="sheet-card">
    <p>
      if hearing.kind == :one_command {
        <span class="badge success">"One command"</span>
      } else {
        <KindBadge kind={hearing.kind.clash_kind}/>
      }
      if hearing.kind == :guess { " It may be misheard as " } else { " It’s heard as " }
      "{@said}, {contexts.describe(store.vocabulary.contexts, hearing.situation)}."
    </p>
    <ul>
      for at, reading in hearing.readings key at {
        <ReadingRow
          all={store.vocabulary}
          reading={reading}
          ink={if hearing.kind == :two_in_a_row { at + 1 } else { 0 }}
          has_buttons
          shows_entries={shows_entries}
        />
      }
    </ul>
  </article>
}
