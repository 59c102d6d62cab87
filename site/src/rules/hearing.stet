// Every way that one utterance could be taken.
import ./clash { Kind }
import ./clashes { Index }
import ./contexts { Id }
import ./drafts { Draft }
import ./readings { Reading }
import ./vocabulary { Vocabulary }
import ./words

// `kind` says how the readings meet the utterance: as one command, as two, or only by their sound.
pub data Hearing { kind: Kind, readings: List<Reading>, situation: List<Id> }

// The utterance is tried as a new command in `context`, and each of its clashes is a way to hear
// it.
pub fn hear(all: Vocabulary, typed: Str, context: Id, index: Index) -> List<Hearing> {
  var trial = copy all
  id = Draft { id: none, phrase: words.tidy(typed), context }.save(edit trial)
  clashes.involving(trial, id, index).filter_map(found => {
    // A longer command that only begins or ends with the utterance isn't a way to hear it.
    if found.kind == :chain and found.whole.command != id { return none }
    readings = found.readings().filter(reading => reading.command != id)
    Hearing { kind: found.kind, readings, situation: found.situation }
  })
}
