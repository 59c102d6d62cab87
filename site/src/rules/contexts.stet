// Nested contexts, and which of them can be active at the same moment.
import json { Json }
import unicode

// Contexts, word lists and commands all draw their ids from one counter.
pub type Id = Size

// The outermost context, which is always active.
pub const everywhere: Id = 0

// There's one language and one system at a time, wherever their contexts are nested.
const wide_groups: List<Text> = ["code.language", "os"]

// A header's key and value that led an import to a context, as headers.stet decides. `value` is a
// `name_key`.
pub data Origin { key: Text, value: Text }

// Contexts that have the same parent and the same group take turns, as applications do. One with
// no group is a switch, which can be on beside any of the others.
pub data Context {
  name: Text,
  parent: Id?,
  group: Text = "",
  // What it stands for, whatever it's called now. It's empty until a header leads here.
  origins: List<Origin> = [],
}

pub Context is Json

pub fn Context.tidy(name: Str, parent: Id, group: Str) -> Context {
  Context { name: unicode.trim(name), parent, group: unicode.lower(unicode.trim(group)) }
}

// A backup may spell one group in several ways.
pub fn Context.is_grouped_with(self, other: Context) -> Bool {
  if @parent != other.parent or unicode.trim(@group).is_empty() { return false }
  @group == other.group or unicode.name_key(@group) == unicode.name_key(other.group)
}

pub fn Context.is_in_group(self, group: Str) -> Bool {
  unicode.trim(@group).equals_no_case_ascii(group)
}

// It's the same language or system as the other. A name only counts if one has nothing else to go
// by.
fn Context.is_same_as(self, other: Context) -> Bool {
  if @origins.is_empty() { return other.answers_to(unicode.name_key(@name)) }
  if other.origins.is_empty() { return @answers_to(unicode.name_key(other.name)) }
  @origins.any(origin => other.has_value(origin.value))
}

fn Context.answers_to(self, name: Str) -> Bool {
  unicode.name_key(@name) == name or @has_value(name)
}

fn Context.has_value(self, value: Str) -> Bool { @origins.any(it => it.value == value) }

pub type Contexts = Map<Id, Context>

// Adds a context as the editor has it, or replaces one, which goes on standing for what it did.
pub fn put(edit contexts: Contexts, id: Id, edited: Context) {
  claim if (old contexts).get(id) is some(was) { contexts[id].origins == was.origins }

  origins = copy (contexts.get(id)?.origins else [])
  contexts[id] = Context { ..edited, origins }
}

// The group that a new context starts in: the commonest among its neighbors, and then the oldest's.
pub fn usual_group(contexts: Contexts, parent: Id) -> Text {
  grouped = contexts.keys()
    .filter(id => contexts[id].parent == parent and not unicode.trim(contexts[id].group).is_empty())
  leader = grouped.min_by(
    id => (-grouped.count(other => contexts[other].is_grouped_with(contexts[id])), id)
  )

  if leader is some(id) { contexts[id].group } else if parent == everywhere { "app" } else { "" }
}

// A situation is all that's active at one moment. It has whatever its contexts are nested in, and
// no two that take turns.
pub spec fn is_situation(contexts: Contexts, active: [Id]) -> Bool {
  is_closed(contexts, active) and every a in active {
    every b in active { not take_turns(contexts, a, b) }
  }
}

pub spec fn has_all(active: [Id], wanted: [Id]) -> Bool {
  every id in wanted { active.has(id) }
}

spec fn is_closed(contexts: Contexts, active: [Id]) -> Bool {
  every id in active {
    if contexts.get(id) is some(context) and context.parent is some(parent) { active.has(parent) }
  }
}

spec fn take_turns(contexts: Contexts, a: Id, b: Id) -> Bool {
  opaque

  first = contexts.get(a) else return false
  second = contexts.get(b) else return false
  if first.parent == second.parent {
    a != b
      and unicode.trim(first.group) != ""
      and unicode.name_key(first.group) == unicode.name_key(second.group)
      and not any origin in first.origins { second.origins.has(origin) }
  } else {
    (any group in wide_groups { first.is_in_group(group) and second.is_in_group(group) })
      and not are_namesakes(first, second)
      and not is_inside(contexts, a, b)
      and not is_inside(contexts, b, a)
  }
}

// Two imported contexts go by their headers' values alone.
spec fn are_namesakes(a: Context, b: Context) -> Bool {
  (ours, theirs) = (unicode.name_key(a.name), unicode.name_key(b.name))
  (any one in a.origins {
    any other in b.origins { one.value == other.value }
  })
    or (a.origins.is_empty() and any other in b.origins { other.value == ours })
    or (b.origins.is_empty() and any one in a.origins { one.value == theirs })
    or ((a.origins.is_empty() or b.origins.is_empty()) and ours == theirs)
}

// Whether two imported contexts take turns has nothing to do with what any context is called.
pub proof fn names_change_no_turns(was: Contexts, now: Contexts, a: Id, b: Id) {
  require every id: Id { was.has(id) == now.has(id) }
  require every id, context in was { now[id] == Context { ..context, name: now[id].name } }
  require every id in [a, b] {
    was.get(id) is some(context) and not context.origins.is_empty()
  }

  claim take_turns(now, a, b) == take_turns(was, a, b)
}

// Returns the least that has to be active for all of `wanted` to be, or none if they never can.
pub fn situation_with(contexts: Contexts, wanted: [Id]) -> List<Id>? {
  claim if result is some(active) { is_situation(contexts, active) and has_all(active, wanted) }
  claim if result is none {
    every other: List<Id> {
      not (is_situation(contexts, other) and has_all(other, wanted))
    }
  }

  active = with_ancestors(contexts, wanted)
  if active.any(a => active.any(b => are_rivals(contexts, a, b))) { return none }
  active
}

pub fn are_rivals(contexts: Contexts, a: Id, b: Id) -> Bool {
  claim result == take_turns(contexts, a, b)

  first = contexts.get(a) else return false
  second = contexts.get(b) else return false
  if first.parent == second.parent {
    return a != b
      and first.is_grouped_with(second)
      and not first.origins.any(origin => second.origins.has(origin))
  }

  wide_groups.any(group => first.is_in_group(group) and second.is_in_group(group))
    and not first.is_same_as(second)
    and not is_within(contexts, a, b)
    and not is_within(contexts, b, a)
}

// Returns `ids`, and then everything that they're nested in.
fn with_ancestors(contexts: Contexts, ids: [Id]) -> List<Id> {
  claim is_closed(contexts, result) and has_all(result, ids)
  claim every other: List<Id> {
    if is_closed(contexts, other) and has_all(other, ids) { has_all(other, result) }
  }

  var found: List<Id> = copy ids, at: Size = 0
  while at < found.size {
    if contexts.get(found[at])?.parent is some(parent) and not found.has(parent) {
      found.push(parent)
    }

    at += 1
  }

  found
}

// Returns a context and those that it's nested in, from the inside out.
pub fn lineage(contexts: Contexts, id: Id) -> List<Id> { with_ancestors(contexts, [id]) }

// `outer` is the context itself or one that it's nested in, so `id` is never active without it.
pub spec fn is_inside(contexts: Contexts, id: Id, outer: Id) -> Bool {
  every active: List<Id> {
    if is_closed(contexts, active) and active.has(id) { active.has(outer) }
  }
}

pub fn is_within(contexts: Contexts, id: Id, outer: Id) -> Bool {
  claim result == is_inside(contexts, id, outer)

  lineage(contexts, id).has(outer)
}

// Returns a context's full name, such as "Editor › Python".
pub fn path(contexts: Contexts, id: Id) -> Text {
  shown = lineage(contexts, id).filter(step => step != everywhere or step == id)
  shown.reversed().map(step => copy contexts[step].name).join(" › ")
}

// Says where a situation is by its innermost contexts, as in "in Editor › Python + Meeting".
pub fn describe(contexts: Contexts, active: [Id]) -> Text {
  if active.all(id => id == everywhere) { return "everywhere" }
  innermost =
    Set.of(active).keys().filter(id => not active.any(other => contexts[other].parent == id))
  "in " + innermost.map(id => path(contexts, id)).join(" + ")
}
