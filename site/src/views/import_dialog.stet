// Takes Talon files, and shows what importing them would do before it's done.
import icons { Icon }
import uploads
import ../dialogs
import ../rules/importing { Chosen }
import ../rules/report { Note, Report }
import ../rules/sources
import ../store
import ./form { FormDialog }

type Outcome = ready(Report) | refused(message: Text)

pub view ImportDialog() {
  var chosen = List<Chosen>()
  var problem = ""

  action choose(files: List<File>) {
    restart if running

    @chosen = []
    @problem = ""
    var opened = List<Chosen>()
    for file in files {
      opened.push(Chosen { name: Files.name(file), text: await Files.read_text(file) })
    }

    @chosen = opened
  }

  fn save() {
    if @chosen.is_empty() {
      @problem = if choose.running {
        "The files are still being read."
      } else {
        "Choose some files first."
      }

      return
    }

    store.import_files(copy @chosen) catch e {
      @problem = e.message
      return
    }

    dialogs.close()
  }

  <FormDialog
    title="Import files"
    accept="Import"
    problem={@problem}
    has_typing={false}
    on.save={save()}
  >
    <uploads.DropZone class="chooser" on.files={choose(value)}>
      <uploads.FileButton autofocus accept=".talon,.talon-list" on.files={choose(value)}>
        <Icon name={icons.files}/>"Choose files"
      </uploads.FileButton>
      <p class="muted" role="status">
        if choose.running {
          "Reading…"
        } else if @chosen.is_empty() {
          "Or drop your .talon and .talon-list files here."
        } else {
          "{@chosen.size.with_noun("file", "files")} chosen. Nothing changes until you press Import."
        }
      </p>
    </uploads.DropZone>
    if not @chosen.is_empty() { <Preview chosen={@chosen}/> }
  </FormDialog>
}

view Preview(chosen: [Chosen]) {
  live outcome = try_out(chosen)

  match @outcome {
    :ready(report) => <Consequences report={report}/>
    :refused(message) => <p class="alert danger">{message}</p>
  }
}

fn try_out(chosen: [Chosen]) -> Outcome {
  var trial = copy store.current
  :ready(trial.import_files(chosen) catch e { return :refused(e.message) })
}

view Consequences(report: Report) {
  <h3>"Commands"</h3>
  <dl class="stats">
    <div><dt>"Added"</dt><dd>{report.added.with_commas()}</dd></div>
    <div><dt>"Changed"</dt><dd>{report.changed.with_commas()}</dd></div>
    <div><dt>"Unchanged"</dt><dd>{report.unchanged.with_commas()}</dd></div>
    <div><dt>"Removed"</dt><dd>{report.removed.size.with_commas()}</dd></div>
  </dl>
  if report.stand_ins > 0 {
    <p class="typed muted">
      "You typed {report.stand_ins.with_commas()} of the unchanged commands."
    </p>
  }
  if report.ended_marks > 0 {
    <p class="marks alert warning">
      "{report.ended_marks.with_noun("deliberate mark", "deliberate marks")} would end."
    </p>
  } else {
    <p class="marks muted">"No deliberate mark would end."</p>
  }
  <Notes class="lost" title="Edits of yours that would be lost" notes={report.lost_edits}/>
  <Notes class="removed" title="Commands that would be removed" notes={report.removed}/>
  <Notes class="lists" title="Word lists" notes={report.lists}/>
  if not report.needs.is_empty() {
    <section class="missing">
      <h3>"Missing lists"</h3>
      <ul class="chips">
        for (name, lines) in report.missing_lists() key name {
          <li>"{name} "<span class="muted">"({lines.with_noun("line", "lines")})"</span></li>
        }
      </ul>
    </section>
  }
  <Notes class="left-out" title="Left out" notes={report.left_out}/>
  if report.left_out.is_empty() { <p class="muted">"Nothing is left out."</p> }
}

view Notes(title: Str, notes: [Note], ...section) {
  if not notes.is_empty() {
    <section ...>
      <h3>"{title} "<span class="muted">{notes.size.with_commas()}</span></h3>
      <ul class="notes">
        for at, note in notes key at {
          <li>
            <span class="muted">{sources.location_text(note.file, note.line)}</span>" "
            <span>
              if note.subject.is_empty() {
                <strong>"The whole file."</strong>
              } else {
                <code>{note.subject}</code>
              }
              " {note.remark}"
            </span>
          </li>
        }
      </ul>
    </section>
  }
}
