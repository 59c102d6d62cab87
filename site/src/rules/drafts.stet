// What would happen if a command that's being typed were saved.
import ./clash { Clash, Kind, is_real }
import ./clashes { Index, collides_with }
import ./contexts { Id }
import ./phrase
import ./proposals { reports }
import ./register { Register, are_unchanged }
import ./vocabulary { Command, Vocabulary }
import ./walks { Match }

// `id` is none for a command that's new.
pub data Draft { id: Id?, phrase: Text = "", action: Text = "", context: Id }

// `vocabulary` has the draft in it, under `id`. `clashes` are the open ones that it would be in.
pub data Preview { vocabulary: Vocabulary, id: Id, clashes: List<Clash> }

pub fn Draft.of(all: Vocabulary, id: Id) -> Draft? {
  command = try all.commands.get(id)
  Draft { id, phrase: command.phrase.text(), action: command.action, context: command.context }
}

pub fn Draft.save(self, edit all: Vocabulary) -> ignorable Id {
  all.save_command(@id, Command {
    phrase: phrase.parse(@phrase),
    action: @action.trim(),
    context: @context,
  })
}

// `others` has every command but the draft's own.
pub fn Draft.preview(self, register: Register, others: Index) -> Preview {
  claim if succeeds {
    every found in result.clashes {
      is_real(result.vocabulary, found) and found.involves(result.id)
    }
  }

  // The editor hides no clash, unless it was marked as deliberate and would still be after saving.
  claim if succeeds and others.knows_all_but(result.vocabulary, result.id) {
    every kind: Kind {
      every example: Match {
        if collides_with(result.vocabulary, result.id, kind, example) {
          reports(result.clashes, kind, example) or any key in register.marks {
            key.covers(kind, example.commands())
              and are_unchanged(register.vocabulary, result.vocabulary, key)
          }
        }
      }
    }
  }

  var revised = copy register
  id = revised.change_vocabulary((edit all) => @save(edit all))
  found = revised.open(clashes.involving(revised.vocabulary, id, others))
  Preview { vocabulary: revised.vocabulary, id, clashes: found }
}
