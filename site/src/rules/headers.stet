// Which context a Talon header leads to. Each of its levels, from the outside in, leads to the
// first of these that there is:
//
// 1. The context that the header led to before, as far as that level, wherever it is now.
// 2. A context in that level's place that stands for its key and value, whatever it's called.
// 3. One there with the level's name, which no header has led to yet.
// 4. A new one.
//
// A context serves just one of the nesting keys, and is passed over for the others.
//
// Two records are saved, and only this file adds to them. `Sources.contexts` is for the first rule,
// and finds a context that has been moved. `Context.origins` says what a context stands for, which
// is for the second rule, and tells contexts.stet whether two languages or systems are the same.
import unicode
import ./contexts { Context, Id, Origin, everywhere }
import ./vocabulary { Vocabulary }
import ./words { Refusal }

// The keys that name contexts, from the outside in. Each is also a group.
pub const nesting_keys: List<Text> = ["app", "code.language", "os"]

// All of a header's other lines name one switch, whose origin is saved with this key.
const switch_key = ""

// One of the contexts that a header nests a command in: what it stands for, and what it's called if
// it has to be made.
pub type Level { pub readonly origin: Origin, pub readonly name: Text }

// A header with one value for each of its keys, from the outside in.
pub type Header = List<Level>

pub fn Level.new(key: Str, name: Str) -> Level {
  Level { origin: Origin { key, value: unicode.name_key(name) }, name }
}

pub fn Level.of_switch(name: Str) -> Level { Level(switch_key, name) }

fn is_switch(origin: Origin) -> Bool { origin.key == switch_key }

// The group that its context starts in. A pattern could match anything, so it has none.
pub fn Level.group(self) -> Text {
  if is_switch(@origin) or is_pattern(@name) { "" } else { @origin.key }
}

// It's between slashes, and may have letters after them, as in "/mac|linux/i".
fn is_pattern(value: Str) -> Bool {
  (_, some(flags)) = (value.strip_prefix("/") else return false).cut_last('/') else return false
  flags.bytes.all(c => c is 'a'..='z' | 'A'..='Z')
}

// The context that each header has led to. A header is saved as a line for each of its levels, such
// as "app: vscode\nos: mac", which only the next three functions write or read.
pub type KnownHeaders = Map<Text, Id>

fn saved_as(header: [Level]) -> Text {
  header.map(level => "{level.origin.key}: {level.origin.value}").join("\n")
}

fn last_origin(saved: Str) -> Origin {
  (key, value) = (saved.cut_last('\n').1 else saved).cut_text(": ")
  Origin { key, value: value else "" }
}

fn begins_with(saved: Str, outer: Str) -> Bool { "{saved}\n".starts_with("{outer}\n") }

pub spec fn adds_only_contexts(was: Vocabulary, now: Vocabulary) -> Bool {
  identical(now.commands, was.commands)
    and identical(now.lists, was.lists)
    and was.next_id <= now.next_id
}

// Follows the rules at the top. `forget_wrong_keys` has to have been called since the last edit.
pub fn context_for(edit all: Vocabulary, edit known: KnownHeaders, header: [Level]) -> Id
    fails Refusal {
  claim adds_only_contexts(old all, all)

  level = header.last() else return everywhere
  saved = saved_as(header)
  if known.get(saved) is some(id) and all.contexts.has(id) { return id }

  parent = context_for(edit all, edit known, header[..header.size - 1])
  found = existing_context(all, parent, level) else all.save_context(none, Context {
    name: free_name(all, parent, level),
    parent,
    group: level.group(),
  })

  add_origin(edit all.contexts[found], level.origin)
  known[saved] = found
  found
}

fn existing_context(all: Vocabulary, parent: Id, level: Level) -> Id? {
  by_origin = all.contexts.keys()
    .filter(id => all.contexts[id].parent == parent and all.contexts[id].origins.has(level.origin))
  by_name =
    all.contexts_called(level.name, parent).filter(id => all.contexts[id].origins.is_empty())
  (by_origin + by_name).first_where(id => can_serve(all.contexts[id], level.origin))
}

// A context's key is its group's, or else the first that led to it. Any can be a header's switch.
fn can_serve(context: Context, origin: Origin) -> Bool {
  if is_switch(origin) { return true }
  if nesting_keys.any(key => context.is_in_group(key)) { return context.is_in_group(origin.key) }
  (context.origins.first_where(it => not is_switch(it)) else return true).key == origin.key
}

// The level's own name, or one such as "stata (app)" if a neighbor has that.
fn free_name(all: Vocabulary, parent: Id, level: Level) -> Text {
  hint = if is_switch(level.origin) { "header" } else { level.origin.key[..] }
  var name = copy level.name, tries = 0
  while not all.contexts_called(name, parent).is_empty() {
    tries += 1
    name = if tries == 1 { "{level.name} ({hint})" } else { "{level.name} ({hint} {tries})" }
  }

  name
}

fn add_origin(edit context: Context, origin: Origin) {
  if not context.origins.has(origin) { context.origins.push(origin) }
}

// A context may have been put in another key's group, or saved by a version that let keys share it.
// This forgets each header that led to such a one, along with those that went on from there.
pub fn forget_wrong_keys(edit known: KnownHeaders, all: Vocabulary) {
  wrong = known.keys().filter(saved => {
    all.contexts.get(known[saved]) is some(context) and not can_serve(context, last_origin(saved))
  })

  known.retain((saved, _) => not wrong.any(it => begins_with(saved, it)))
}

// A register that was saved before contexts had origins gets them from its known headers.
pub fn restore_origins(edit all: Vocabulary, known: KnownHeaders) {
  for saved, id in known {
    if id != everywhere and all.contexts.has(id) {
      add_origin(edit all.contexts[id], last_origin(saved))
    }
  }
}
