// Turns offsets into the lines and columns that people read.
import json { Json }
import printf

pub type Lines { source: [u8], starts: List<Size> }

// Both count from 1, and a column counts bytes.
pub data Position is Json { line: Int, column: Int }

pub fn Lines.of(source: [u8]) -> Lines {
  var starts: List<Size> = [0]
  for at, byte in source {
    if byte == '\n' { starts.push(at + 1) }
  }

  Lines { source, starts }
}

pub fn Lines.position(self, at: Size) -> Position {
  line = @starts.partition_point(start => start <= at)
  Position { line, column: at - @starts[line - 1] + 1 }
}

// As compilers write it, so that an editor can jump there.
pub fn Position.in_file(self, file: Str) -> Text {
  "{printf.replace_control_chars(file)}:{@line}:{@column}"
}

pub fn Position.describe(self, file: Str, correct: Str, faulty: Str) -> Text {
  "{@in_file(file)}: `{correct}` to `{faulty}`"
}

expect Lines.of("a\n\nbc").position(1) == Position { line: 1, column: 2 }
expect Lines.of("a\n\nbc").position(3) == Position { line: 3, column: 1 }
