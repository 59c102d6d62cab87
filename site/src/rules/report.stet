// What an import does, for the person to see before it's made.

// A remark about a line of a file, or about all of it. `subject` is empty for a whole file.
pub data Note { file: Text, line: Int?, subject: Text = "", remark: Text }

pub data Report {
  // The files that weren't left out.
  files: List<Text> = [],
  added: Int = 0,
  changed: Int = 0,
  unchanged: Int = 0,
  removed: List<Note> = [],
  lists: List<Note> = [],
  ended_marks: Int = 0,
  left_out: List<Note> = [],
  // How many lines need each list that's missing.
  needs: Map<Text, Int> = Map(),
}

pub fn Report.missing_lists(self) -> List<(Text, Int)> {
  @needs.map((name, lines) => (copy name, lines)).sorted_by(((name, lines)) => (-lines, copy name))
}
