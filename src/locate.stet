// Says where a planted fault is in a file that may have been edited since. A wrong answer would
// undo a developer's edit or leave a fault behind, so every doubt gives `:unclear`.
import ./code_lines { CodeLines }
import ./context
import ./faults { Fault, has_text_at }
import ./syntax { Language, Scanned }

pub type Finding =
  | planted(at: Size)
  | removed                       // The correct code is back in its place.
  | unclear(guesses: List<Size>)  // These offsets are worth a look. There may be none.

// This is the rule that recovery goes by. In an edited file, a token is the fault if:
// 1. the context singles it out,
// 2. the code on its line is as it was planted, spacing and comments aside, and
// 3. no new twin of that line could as well be the fault's.
pub fn find(fault: Fault, language: Language, original: [u8], current: [u8]) -> Finding {
  require has_text_at(original, fault.at, fault.correct)
  claim if result is :planted(at) { has_text_at(current, at, fault.faulty) }
  claim if current == fault.planted_in(original) { result == :planted(fault.at) }

  // In an edited file that's in code, at the same spot on a line that reads as the planted one.
  claim if result is :planted(at) and current != fault.planted_in(original) {
    CodeLines.of(current, language).reading(at) is some(reading)
      and CodeLines.of(fault.planted_in(original), language).reading(fault.at) == reading
  }

  planted = fault.planted_in(original)
  if current == planted { return :planted(fault.at) }
  if current == original { return :removed }

  (was, now) = (Scanned.of(planted, language), Scanned.of(current, language))
  at = match context.follow(fault, was, now) {
    :singled_out(offset) => offset
    :mended => return :removed
    :lost(guesses) => return :unclear(guesses)
  }

  // Once `a < b` is `not a < b`, or 0.5 is 0.25, the developer may have built on the fault.
  (before, after) = (CodeLines.new(was), CodeLines.new(now))
  reading = after.reading(at) else panic("the fault is only sought in code")
  if before.reading(fault.at) != reading { return :unclear([at]) }

  rivals = rival_rows(before, before.row_at(fault.at), after, after.row_at(at))
    .filter_map(row => after.code_offset(row, reading.index))
  if rivals.is_empty() { :planted(at) } else { :unclear((rivals + [at]).sorted()) }
}

// If the faulty line has been written again, returns its twins that no old line parts from it. At
// an end of the file, the context would favor one of them for no good reason.
fn rival_rows(before: CodeLines, old_row: Int, after: CodeLines, row: Int) -> List<Int> {
  line = after.rows[row]
  if after.count(line.text) <= before.count(line.text) { return [] }

  var rivals = List<Int>()
  for step in [-1, 1] {
    old_side = if step < 0 { before.rows[..old_row] } else { before.rows[old_row + 1..] }
    old_texts = Set.of(old_side.map(other => other.text))
    var next = row + step
    while after.rows.get(next) is some(other) {
      if other.text == line.text {
        if next == row + step or other.indent == line.indent { rivals.push(next) }
      } else if old_texts.has(other.text) or other.indent < line.indent {
        break
      }

      next += step
    }
  }

  rivals
}

// The questions below never lead to a change in the file, so they can do with less than `find`.

// For after the fault's removal. Returns where it seems to be back, even after a rename on its
// line.
pub fn find_returned(fault: Fault, language: Language, original: [u8], current: [u8]) -> Size? {
  require has_text_at(original, fault.at, fault.correct)
  claim if result is some(at) { has_text_at(current, at, fault.faulty) }
  claim if current == fault.planted_in(original) { result == fault.at }

  planted = fault.planted_in(original)
  if current == planted { return fault.at }
  if current == original { return none }

  lead = context.follow(fault, Scanned.of(planted, language), Scanned.of(current, language))
  if lead is :singled_out(at) { at } else { none }
}

// For `resolved`. Returns where the fault plainly still is, or none if it may be gone. It needn't
// be sure which of several faulty lines is the planted one.
pub fn find_unmended(fault: Fault, language: Language, original: [u8], current: [u8]) -> Size? {
  require has_text_at(original, fault.at, fault.correct)

  claim if current == fault.planted_in(original) { result == fault.at }
  claim any find(sought, _, before, searched) returned finding {
    sought == fault
      and before == original
      and searched == current
      and if finding is :planted(at) { result == at }
  }

  match find(fault, language, original, current) {
    :planted(at) => at
    :removed => none
    :unclear(_) => {
      planted = fault.planted_in(original)
      context.unmended_line(fault, Scanned.of(planted, language), Scanned.of(current, language))
    }
  }
}
