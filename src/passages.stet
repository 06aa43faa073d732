// A passage is a line and the nonblank lines around it. It's how an acceptance finds its line again
// in a file that has been edited.
import json { Json }
import sha256

// How many nonblank lines a passage has on each side, where the file has that many.
const reach = 2

// A line is known by its SHA-256, since it may be very long, or not be UTF-8.
type LineDigest = [u8; 32]

// `own` is the index of the line that the others are around.
pub data Passage is Json { lines: List<LineDigest>, own: Size } where own < lines.size

// The nonblank lines of one version of a file, byte for byte (see lines.stet). Their numbers count
// blank lines too, from 1.
pub type ExactLines { digests: List<LineDigest>, numbers: List<Int> }
  where digests.size == numbers.size

pub fn ExactLines.of(source: [u8]) -> ExactLines {
  var digests = List<LineDigest>(), numbers = List<Int>(), number = 0
  for line in source.split('\n') {
    number += 1
    if line.trim().is_empty() { continue }
    digests.push(sha256.sha256(line))
    numbers.push(number)
  }

  ExactLines { digests, numbers }
}

// Returns none if the passage occurs elsewhere too, since it then can't tell which line is meant.
pub fn ExactLines.unique_passage(self, line: Int) -> Passage? {
  claim if result is some(passage) { @has_only_at(passage, line) }

  // It has all the lines that the file has within two of its own.
  claim if result is some(passage) {
    any row in 0..@numbers.size {
      @numbers[row] == line
        and passage.own == min(row, 2)
        and passage.lines == @digests[row - passage.own..min(row + 3, @digests.size)]
    }
  }

  row = @numbers.find(line) else panic("a fault's line isn't blank")
  (start, end) = (max(row - reach, 0), min(row + reach + 1, @digests.size))
  passage = Passage { lines: @digests[start..end], own: row - start }
  if @find(passage) is none { none } else { passage }
}

// Returns the number of the passage's own line, if the passage occurs just once.
pub fn ExactLines.find(self, passage: Passage) -> Int? {
  claim every line: Int { (result == line) == @has_only_at(passage, line) }

  var found: Size? = none
  for start in 0..@digests.size {
    invariant if found is some(first) { first < start and @has_at(passage, first) }
    invariant every other in 0..start { found == other or not @has_at(passage, other) }

    if not @digests[start..].starts_with(passage.lines) { continue }
    if found is not none { return none }
    found = start
  }

  @numbers[(try found) + passage.own]
}

// The passage occurs once, and `line` is the number of its own line there.
pub spec fn ExactLines.has_only_at(self, passage: Passage, line: Int) -> Bool {
  any start in 0..@digests.size {
    @has_at(passage, start)
      and @numbers.get(start + passage.own) == line
      and every other in 0..@digests.size { other == start or not @has_at(passage, other) }
  }
}

spec fn ExactLines.has_at(self, passage: Passage, start: Int) -> Bool {
  end = start + passage.lines.size
  0 <= start and end <= @digests.size and @digests[start..end] == passage.lines
}
