// The clashes in the chosen context, a page at a time.
import icons { Icon }
import extra/data_table/pagination { Pagination }
import ../browsing
import ../rules/clash { Clash }
import ../rules/contexts
import ../rules/overview { Filter }
import ../store
import ./clash_card { ClashCard }

pub view ClashList() {
  if browsing.clashes is :listed(clashes) {
    <Listed clashes={clashes}/>
  } else {
    <div class="panel">
      <header><Heading title="Too many clashes"/></header>
      <div class="empty">
        <Icon name={icons.triangle_alert}/>
        <p>"They’ll be listed again once there are fewer. Your deliberate marks are kept."</p>
      </div>
    </div>
  }
}

view Heading(title: Str) {
  <hgroup>
    <h2>{title}</h2>
    <p>
      "{contexts.path(store.vocabulary.contexts, browsing.context)}: {overview.extent(store.vocabulary, browsing.commands)}"
    </p>
  </hgroup>
}

view Listed(clashes: [Clash]) {
  live is_deliberate = browsing.filter == :deliberate

  <div class="panel">
    <header>
      <Heading title={overview.tally(store.current.open(clashes)).summary()}/>
      <Filters clashes={clashes}/>
    </header>
    for at, clash in browsing.shown_clashes key clash.key() {
      <ClashCard all={store.vocabulary} clash={clash} number="{at + 1}">
        <button class="small" on.click={store.set_deliberate(clash.key(), not @is_deliberate)}>
          <Icon name={if @is_deliberate { icons.bell } else { icons.bell_off }}/>
          if @is_deliberate { "Reopen" } else { "It’s deliberate" }
        </button>
      </ClashCard>
    }
    if browsing.shown_clashes.is_empty() {
      <div class="empty"><Icon name={icons.ear}/><p>{nothing_under(browsing.filter)}</p></div>
    }
    if browsing.page_count > 1 {
      <Pagination
        page={browsing.page}
        page_count={browsing.page_count}
        on.change={browsing.turn_to(value)}
      />
    }
  </div>
}

view Filters(clashes: [Clash]) {
  <div class="segmented" role="group" aria-label="Show">
    for filter in Filter.all {
      <button aria-pressed={browsing.filter == filter} on.click={browsing.choose_filter(filter)}>
        "{filter.label} "
        <span class="muted">"{overview.filtered(store.current, clashes, filter).size}"</span>
      </button>
    }
  </div>
}

table nothing_under(filter: Filter) -> Str {
  :open       => "Nothing here needs your attention."
  :duplicates => "There are no open duplicates here."
  :chains     => "There’s no open clash here between a command and two in a row."
  :guesses    => "There are no open guesses here. A recognizer may still mishear what spelling can’t show."
  :deliberate => "Nothing here is marked as deliberate. A clash that you mean to keep waits here in silence, until one of its commands changes."
}
