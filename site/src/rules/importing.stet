// Brings Talon files into a vocabulary, each in place of what it brought before.
import unicode
import ./command_imports { Scripts }
import ./list_imports { ListFiles }
import ./report { Note, Report }
import ./sources { Sources, spares_commands, spares_lists, spares_stand_ins }
import ./talon { BadFile }
import ./vocabulary { Vocabulary }

// `text` is none if the file couldn't be read.
pub data Chosen { name: Text, text: Text? }

pub fn bring_in(edit all: Vocabulary, edit from: Sources, chosen: [Chosen]) -> Report {
  claim if succeeds {
    (every name in result.files {
      any file in chosen { file.name == name }
    })
      and spares_commands(old all, old from, all, from, result.files)
      and spares_lists(old all, old from, all, result.files)
      and spares_stand_ins(old all, old from, from, result.files)
  }

  var report = Report {}
  (scripts, readable_lists) = read_files(chosen, edit report)
  var lists = readable_lists

  // Lists go first, since a command is left out if one that it needs is missing.
  list_imports.settle_names(all, from, scripts.keys(), edit lists, edit report)
  list_imports.replace_lists(edit all, edit from, lists, edit report)
  command_imports.replace_commands(edit all, edit from, scripts, edit report)

  report.files = lists.keys() + scripts.keys()
  report.left_out.sort_by(note => (name_order(note.file), note.line else 0))
  from.files = Set.of(from.files + report.files).keys().sorted_by(name => name_order(name))
  report
}

// Removes a file and what it brought. It's refused while its list fills a slot.
pub fn take_out(edit all: Vocabulary, edit from: Sources, file: Str) {
  if from.list_from(file) is some(id) { all.remove_list(id) }
  command_imports.drop_commands(edit all, edit from, Set.of(from.commands_from(file)))
  from.lists.retain((_, source) => source.file != file)
  from.stand_ins.retain((_, source) => source.file != file)
  from.files.retain(other => other != file)
}

// Returns the files that can be read, in name order.
fn read_files(chosen: [Chosen], edit report: Report) -> (Scripts, ListFiles) {
  claim every name: Text {
    if result.0.has(name) or result.1.has(name) {
      any file in chosen { file.name == name }
    }
  }

  var scripts = Scripts(), lists = ListFiles(), copies = Map<Text, Int>()
  for file in chosen { copies.increment(file.name) }
  for file in chosen.sorted_by(it => name_order(it.name)) {
    {
      if copies[file.name] > 1 {
        fail bad_file("Another of the chosen files has the same name.")
      }

      text = file.text else fail bad_file("It can’t be read as text.")
      match file.name.cut_last('.').1?.lower_ascii() else "" {
        "talon" => scripts[file.name] = talon.read_script(text)
        "talon-list" => lists[file.name] = talon.read_list(text)
        else => fail bad_file("It isn’t a .talon or .talon-list file.")
      }
    } catch e {
      report.left_out.push(Note { file: file.name, line: e.line, remark: e.reason })
    }
  }

  (scripts, lists)
}

fn name_order(name: Str) -> (Text, Text) { (unicode.name_key(name), name) }

fn bad_file(reason: Str) -> BadFile { BadFile { line: none, reason } }
