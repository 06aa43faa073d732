// Turns offsets into the lines and columns that people read.
//
// Three other modules compare two versions of a file line by line. Each drops the blank lines, and
// calls an index among the rest a row. Their rows aren't interchangeable, since each has its own
// reason to ignore more or less:
// - code_lines asks whether a line does the same, so it drops comments and spacing, but not
//   strings.
// - neighbors asks where a line is, so it only drops spacing. A comment is a landmark like any
//   other.
// - passages asks whether a judgment still holds, so it drops nothing. Any change may matter.
import json { Json }
import printf

pub type Lines { source: [u8], starts: List<Size> }

// Both count from 1, and a column counts bytes.
pub data Position is Json { line: Int, column: Int }

pub fn Lines.of(source: [u8]) -> Lines {
  var starts: List<Size> = [0]
  for at, byte in source {
    if byte == '\n' { starts.push(at + 1) }
  }

  Lines { source, starts }
}

pub fn Lines.position(self, at: Size) -> Position {
  line = @starts.partition_point(start => start <= at)
  Position { line, column: at - @starts[line - 1] + 1 }
}

// As compilers write it, so that an editor can jump there.
pub fn Position.in_file(self, file: Str) -> Text {
  "{printf.replace_control_chars(file)}:{@line}:{@column}"
}

pub fn Position.describe(self, file: Str, correct: Str, faulty: Str) -> Text {
  "{@in_file(file)}: `{correct}` to `{faulty}`"
}

expect Lines.of("a\n\nbc").position(1) == Position { line: 1, column: 2 }
expect Lines.of("a\n\nbc").position(3) == Position { line: 3, column: 1 }
