// Where the person is in the page, and so which rows it shows.
import extra/data_table { Query }
import ./rules/contexts { Id, everywhere }
import ./rules/overview { Filter }
import ./store

// A single digit is then enough to pick any clash on the page.
const clashes_per_page = 9

pub table Tab | label: Str {
  clashes     | "Clashes"
  commands    | "Commands"
  lists       | "Word lists"
  spare_words | "Spare words"
  files       | "Files"
  try_phrase  | "Try a phrase"
}

pub var tab = Tab.clashes
pub var query = Query { page_size: 50 }
var command_pages: Size = 1
var chosen_context = everywhere
var chosen_page: Size = 1
pub var filter = Filter.open

// The chosen context may since have been deleted, and the chosen page emptied.
pub live context: Id = if store.vocabulary.contexts.has(@chosen_context) {
  @chosen_context
} else {
  everywhere
}

pub live page = min(@chosen_page, @page_count)

pub live commands = store.vocabulary.commands_within(@context)

pub live clashes =
  store.all_clashes.narrowed(all => overview.within(store.vocabulary, all, @context))

live listed = if @clashes is :listed(found) {
  overview.filtered(store.current, found, @filter)
} else {
  []
}

pub live page_count: Size = max(1, @listed.size.ceil_div(clashes_per_page))
live first_shown = (@page - 1) * clashes_per_page

pub live shown_clashes =
  copy @listed[@first_shown..min(@first_shown + clashes_per_page, @listed.size)]

pub fn choose_tab(chosen: Tab) { @tab = chosen }

pub fn show_query(next: Query) { @query = next }

pub fn choose_context(id: Id) {
  @chosen_context = id
  @query.page = 1
  @chosen_page = 1
}

pub fn choose_filter(chosen: Filter) {
  @filter = chosen
  @chosen_page = 1
}

pub fn turn_to(number: Int) {
  @chosen_page = number.clamp(1, @page_count)
  Window.scroll_to("top")
}

pub fn next_filter() {
  if @tab == :clashes {
    choose_filter(Filter.all[(Int(@filter) + 1) % Filter.all.size])
  }

  @tab = :clashes
}

// The table pages its own rows, and says how many pages it has through `command_pages`.
pub fn turn_page(step: Int) {
  if @tab == :clashes { turn_to(@page + step) }
  if @tab == :commands {
    @query.page = (min(@query.page, @command_pages) + step).clamp(1, @command_pages)
  }
}

pub fn set_command_pages(count: Size) { @command_pages = max(1, count) }
