// All that's saved: the vocabulary, the clashes that are deliberate, words to rename with, and the
// files that things came from.
import json { Json }
import ./clash { Clash, Key }
import ./contexts { Id }
import ./headers
import ./importing { Chosen }
import ./readings { Reading, is_reading }
import ./report { Report }
import ./sources { Sources, spares_commands, spares_lists, spares_stand_ins }
import ./vocabulary { Vocabulary }
import ./words { Refusal, refusal }

// Other files can't write the vocabulary, so every change to it goes through `set_vocabulary`.
pub type Register {
  pub readonly vocabulary: Vocabulary,
  // The clashes that are marked as deliberate, which SPEC.md and a saved register call overrides.
  pub readonly marks: List<Key> = [],
  pub spare_words: List<Text> = [],
  pub readonly sources: Sources = Sources {},
}
  // Whatever is done to a register, no mark outlives a change to one of its commands.
  claim every method {
    every key in @marks {
      identical(@vocabulary, old @vocabulary) or are_unchanged(old @vocabulary, @vocabulary, key)
    }
  }

pub Register is Json { marks as "overrides" }

pub fn Register.new() -> Register { Register { vocabulary: Vocabulary() } }

// A command has changed if its phrase, action or context has, or a list that fills one of its
// slots.
spec fn is_unchanged(was: Vocabulary, now: Vocabulary, id: Id) -> Bool {
  was.commands.get(id) is some(command)
    and now.commands.get(id) == command
    and every term in command.phrase.terms {
      if term is :slot(name) { was.lists.get(name) == now.lists.get(name) }
    }
}

pub spec fn are_unchanged(was: Vocabulary, now: Vocabulary, key: Key) -> Bool {
  every id in key.commands { is_unchanged(was, now, id) }
}

// A mark that lapses is gone for good, even if the command is later changed back.
pub fn Register.set_vocabulary(edit self, take revised: Vocabulary) {
  claim identical(@vocabulary, revised) and @spare_words == old @spare_words
  claim every key: Key {
    @marks.has(key) == ((old @marks).has(key) and are_unchanged(old @vocabulary, revised, key))
  }

  // So a clash stays silent just if it was, and none of the commands in it has changed.
  claim every found: Clash {
    @marks.has(found.key())
      == ((old @marks).has(found.key()) and every id: Id {
        if found.involves(id) { is_unchanged(old @vocabulary, revised, id) }
      })
  }

  // No new way to say a command can hide behind an old mark.
  claim every key in @marks {
    every reading: Reading {
      if key.commands.has(reading.command) and is_reading(revised, reading) {
        is_reading(old @vocabulary, reading)
      }
    }
  }

  @marks = @marks.filter(key => key.commands.all(id => is_same(@vocabulary, revised, id)))
  @vocabulary = revised
}

fn is_same(was: Vocabulary, now: Vocabulary, id: Id) -> Bool {
  command = was.commands.get(id) else return false
  now.commands.get(id) == command and command.phrase.terms.all(term => match term {
    :slot(name) => was.lists.get(name) == now.lists.get(name)
    else => true
  })
}

// Makes a change to the vocabulary. One that's refused leaves everything as it was.
pub fn Register.change_vocabulary<R: Owned>(
  edit self,
  make_change: pure fn(edit Vocabulary) -> R fails Refusal,
) -> R {
  claim if fails { identical(self, old self) }
  claim every key in @marks { (old @marks).has(key) }
  claim every key in old @marks {
    if are_unchanged(old @vocabulary, @vocabulary, key) { @marks.has(key) }
  }

  var revised = copy @vocabulary
  outcome = make_change(edit revised)
  @set_vocabulary(revised)
  outcome
}

// The vocabulary is set just once, so a mark can't end because of a step on the way.
pub fn Register.import_files(edit self, chosen: [Chosen]) -> ignorable Report {
  claim if fails { identical(self, old self) }

  // Nothing is touched that no file brought, or that came from one that's left out or not chosen.
  claim if succeeds {
    (every name in result.files {
      any file in chosen { file.name == name }
    })
      and spares_commands(old @vocabulary, old @sources, @vocabulary, @sources, result.files)
      and spares_lists(old @vocabulary, old @sources, @vocabulary, result.files)
      and spares_stand_ins(old @vocabulary, old @sources, @sources, result.files)
  }

  // A mark ends just if one of its commands changes.
  claim if succeeds {
    every key: Key {
      @marks.has(key)
        == ((old @marks).has(key) and are_unchanged(old @vocabulary, @vocabulary, key))
    }
  }

  var revised = copy @vocabulary, from = copy @sources
  report = importing.bring_in(edit revised, edit from, chosen)
  marks_before = @marks.size
  @set_vocabulary(revised)
  @sources = from
  Report { ..report, ended_marks: marks_before - @marks.size }
}

pub fn Register.remove_file(edit self, file: Text) {
  claim if fails { identical(self, old self) }
  claim spares_commands(old @vocabulary, old @sources, @vocabulary, @sources, [file])
  claim spares_lists(old @vocabulary, old @sources, @vocabulary, [file])
  claim spares_stand_ins(old @vocabulary, old @sources, @sources, [file])
  claim if succeeds {
    every id, source in (old @sources).commands {
      if source.file == file { not @vocabulary.commands.has(id) }
    }
  }

  var revised = copy @vocabulary, from = copy @sources
  importing.take_out(edit revised, edit from, file)
  @set_vocabulary(revised)
  @sources = from
}

// Marks one clash as deliberate, or takes the mark off.
pub fn Register.set_deliberate(edit self, key: Key, is_deliberate: Bool) {
  claim @marks.has(key) == is_deliberate and identical(@vocabulary, old @vocabulary)
  claim every other: Key { other == key or @marks.has(other) == (old @marks).has(other) }

  @marks.retain(other => other != key)
  if is_deliberate { @marks.push(key) }
}

// Returns the clashes that call for attention.
pub fn Register.open(self, clashes: [Clash]) -> List<Clash> {
  claim result == clashes.filter(found => not @marks.has(found.key()))

  silent = Set.of(@marks)
  clashes.filter(found => not silent.has(found.key()))
}

// Takes words or short phrases with commas or line breaks between them, and skips any that it has.
pub fn Register.add_spare_words(edit self, typed: Str) {
  offered = typed.replace("\n", ",").split(',').list().map(it => words.tidy(it))
  for word in offered {
    if not word.is_empty() and not @spare_words.has(word) { @spare_words.push(word) }
  }
}

// Reads a register that was saved, or that someone has edited by hand.
pub fn read(text: Str) -> Register fails Refusal {
  var register = json.decode<Register>(text) catch e { fail refusal("{e}.") }
  headers.restore_origins(edit register.vocabulary, register.sources.contexts)
  register.vocabulary.check()
  register.sources.check(register.vocabulary)
  var respelled = Register()
  respelled.add_spare_words(register.spare_words.join(","))
  if respelled.spare_words != register.spare_words {
    fail refusal("Its spare words aren’t plain words.")
  }

  register
}
