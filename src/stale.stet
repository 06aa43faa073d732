// An editor that opened a file during one fault may save it after that fault has been removed. This
// looks for such faults in an edited file. Nothing is changed on its word, so it needn't be sure.
import diff
import ./code_lines { CodeLine, CodeLines, Reading }
import ./faults { Fault }
import ./lines { Lines, Position }
import ./syntax { Language }
import ./tokens
import ./tried { Tried }

// A fault that has come back, and where it is now.
pub data Sighting { fault: Fault, at: Position }

pub fn Sighting.describe(self, file: Str) -> Text {
  "{@at.in_file(file)}: an earlier fault is back, with `{@fault.faulty}` in place of `{@fault.correct}`"
}

// Returns the faults whose lines have replaced the correct ones, among those of `original` that
// have been tried. One that's `known` to have come back still counts once one side of its line has
// been edited.
pub fn find(
  original: [u8],
  current: [u8],
  language: Language,
  tried: Tried,
  known: [Fault] = [],
) -> List<Sighting> {
  if current == original { return [] }

  earlier = faults.candidates(original, language).filter(fault => tried.covers(fault))
  (before, after) = (CodeLines.of(original, language), CodeLines.of(current, language))
  by_row = earlier.group_by(fault => before.row_at(fault.at))
  counts = Counts.new(before.rows, after.rows)
  all_changes = changes(before.rows, after.rows, counts, Set.of(by_row.keys()))
  all_added = all_changes.flat_map(change => change.added)

  var moved = by_text(after, all_added.filter(row => may_have_moved(after.rows, row, counts)))
  var found = Map<Size, Fault>()
  for change in all_changes {
    var added = by_text(after, change.added)
    for old_row in change.gone {
      is_scarcer = counts.growth(before.rows[old_row]) < 0
      for fault in by_row.get(old_row) else continue {
        reading = before.reading(fault.at) else panic("faults are only in code")
        faulty_text = Fault { ..fault, at: reading.index }.planted_in(reading.text)
        rows = added.swap_remove(faulty_text)
          else (if is_scarcer { moved.swap_remove(faulty_text) } else { none })
        offsets = match rows {
          some(exact) => exact.filter_map(row => after.code_offset(row, reading.index))
          none if known.has(fault) => change.added.filter_map(row => {
            at = try after.code_offset(row, try half_match(after.rows[row], fault, reading))
            if tokens.token_at(current, at).is_among([fault.faulty]) { at } else { none }
          })
          none => []
        }

        for at in offsets { found[at] = fault }
      }
    }
  }

  current_lines = Lines.of(current)
  found.entry_list()
    .sorted_by(entry => entry.key)
    .map(entry => Sighting { fault: entry.value, at: current_lines.position(entry.key) })
}

// Returns the fault's index in `line`, if that still has the code before it or the code after it.
fn half_match(line: CodeLine, fault: Fault, reading: Reading) -> Int? {
  head = reading.text[..reading.index]
  tail = reading.text[reading.index + fault.correct.size..]
  if line.text.starts_with(concat([head, fault.faulty])) { return head.size }
  ending = concat([fault.faulty, tail])
  if not tail.is_empty() and line.text.ends_with(ending) {
    line.text.size - ending.size
  } else {
    none
  }
}

// A line as short as `return False` is just new code, if the line above it is too.
fn may_have_moved(rows: [CodeLine], row: Int, counts: Counts) -> Bool {
  is_short = tokens.count_words(tokens.split(rows[row].text)) < tokens.words_in_a_long_line
  counts.growth(rows[row]) > 0 and (not is_short or row == 0 or counts.is_unique(rows[row - 1]))
}

fn by_text(version: CodeLines, rows: [Int]) -> Map<List<u8>, List<Int>> {
  rows.group_by(row => version.rows[row].text)
}

// Rows of the original that may be gone, and the rows that have been added in their place.
data Change { gone: List<Int>, added: List<Int> }

// How many lines have some text, in each version.
data Count { before: Int = 0, after: Int = 0 }

type Counts { texts: Map<List<u8>, Count> }

fn Counts.new(before: [CodeLine], after: [CodeLine]) -> Counts {
  var texts = Map<List<u8>, Count>()
  for line in before { texts.get_or_insert(line.text, Count {}).before += 1 }
  for line in after { texts.get_or_insert(line.text, Count {}).after += 1 }
  Counts { texts }
}

fn Counts.of(self, line: CodeLine) -> Count {
  @texts.get(line.text) else panic("the line was counted")
}

fn Counts.growth(self, line: CodeLine) -> Int { @of(line).after - @of(line).before }
fn Counts.is_unique(self, line: CodeLine) -> Bool { @of(line) == Count { before: 1, after: 1 } }

// A landmark is a line that's once in each version. The rows below it are compared, wherever it has
// moved to. A line that had a fault isn't one, since it may have been lost and written anew.
fn changes(
  before: [CodeLine],
  after: [CodeLine],
  counts: Counts,
  tried_rows: Set<Int>,
) -> List<Change> {
  var landmarks = Set<List<u8>>()
  for row, line in before {
    if counts.is_unique(line) and not tried_rows.has(row) { _ = landmarks.add(line.text) }
  }

  new_spans = spans(after, landmarks)
  var all = List<Change>()
  for landmark, old_span in spans(before, landmarks) {
    new_span = new_spans.get(landmark) else panic("both versions have each landmark")
    all.append(changes_in(before, old_span, after, new_span))
  }

  all
}

data Span { start: Int, end: Int }

fn Span.is_empty(self) -> Bool { @start == @end }

// By the text of the landmark above each. The first has none, so its key is empty.
fn spans(rows: [CodeLine], landmarks: Set<List<u8>>) -> Map<List<u8>, Span> {
  var all = Map<List<u8>, Span>(), above = List<u8>(), start = 0
  for row, line in rows {
    if not landmarks.has(line.text) { continue }
    all[above] = Span { start, end: row }
    above = line.text
    start = row + 1
  }

  all[above] = Span { start, end: rows.size }
  all
}

// Where the spans differ, the rest of that block is compared by itself. Otherwise a new block could
// be taken for the old one.
fn changes_in(before: [CodeLine], old_span: Span, after: [CodeLine], span: Span) -> List<Change> {
  var was = old_span, now = span, all = List<Change>()
  while not was.is_empty() and not now.is_empty() {
    if before[was.start].text == after[now.start].text {
      was.start += 1
      now.start += 1
    } else if before[was.start].indent == after[now.start].indent {
      (old_block, block) = (was.first_block(before), now.first_block(after))
      all.push(change_in(before, old_block, after, block))
      was.start = old_block.end
      now.start = block.end
    } else {
      break
    }
  }

  all + [change_in(before, was, after, now)]
}

fn Span.first_block(self, rows: [CodeLine]) -> Span {
  size = rows[@start..@end].find_where(line => line.indent < rows[@start].indent) else return self
  Span { start: @start, end: @start + size }
}

fn change_in(before: [CodeLine], old_span: Span, after: [CodeLine], span: Span) -> Change {
  var was = old_span, now = span
  while not was.is_empty() and not now.is_empty() {
    if before[was.end - 1].text != after[now.end - 1].text { break }
    was.end -= 1
    now.end -= 1
  }

  // There's no telling which of several twins is the one that's gone.
  (old_lines, new_lines) = (before[was.start..was.end], after[now.start..now.end])
  counts = Counts.new(old_lines, new_lines)
  var change = Change { gone: [], added: [] }
  for index, line in old_lines {
    if counts.growth(line) < 0 { change.gone.push(was.start + index) }
  }

  for item in diff.items(old_lines.map(line => line.text), new_lines.map(line => line.text)) {
    if item is :added(index) and counts.growth(new_lines[index]) > 0 {
      change.added.push(now.start + index)
    }
  }

  change
}
