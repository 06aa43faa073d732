// Lines such as `return False` and `if err == nil {` are written anew all the time, so reading like
// the fault's line doesn't make one the fault's. This asks the lines that were near it.
import ./tokens

pub type Placement =
  | at_home    // The fault's neighbors say that this is its line.
  | elsewhere  // They say that it isn't.
  | unknown    // Too few of them are left.

// How many lines are looked at on each side.
const max_distance = 4

// A shorter line, such as `else:`, may be new code as well.
const min_words = 2

// A line that isn't blank. `text` has no spaces, but keeps its comments (see lines.stet).
data SqueezedLine { at: Size, indent: Int, text: List<u8>, words: Int }

// A line near the fault's that each version has just once. It was `distance` rows from the fault's,
// and is now at `row`.
data Neighbor { distance: Int, row: Int }

pub type Neighbors {
  old_rows: List<SqueezedLine>,
  rows: List<SqueezedLine>,
  fault_row: Int,
  above: Neighbor?,
  below: Neighbor?,
}

pub fn Neighbors.of(planted: [u8], fault_at: Size, current: [u8]) -> Neighbors {
  (old_rows, rows) = (squeezed_lines(planted), squeezed_lines(current))
  fault_row = row_at(old_rows, fault_at)
  above = nearest(old_rows, fault_row, -1, rows)
  below = nearest(old_rows, fault_row, 1, rows)
  Neighbors { old_rows, rows, fault_row, above, below }
}

// `at` is an offset in the current version.
pub fn Neighbors.placement(self, at: Size) -> Placement {
  row = row_at(@rows, at)
  if row == 0 and @fault_row == 0 { return :at_home }

  if @above is some(above) {
    // The fault may have been at the top of a block that has moved up.
    if row <= above.row {
      return if @leads_into_below(row) { :at_home } else { :elsewhere }
    }

    old_depth = depth(@old_rows, @fault_row - above.distance, @fault_row)
    if depth(@rows, above.row, row) < old_depth { return :elsewhere }
    if row - above.row == above.distance { return :at_home }
  }

  below = @below else return :unknown
  if row >= below.row { return :elsewhere }
  if @above is not none or @leads_into_below(row) { :at_home } else { :unknown }
}

// A neighbor that's past the end of the fault's block, such as the next function, would follow a
// new block just as well.
fn Neighbors.leads_into_below(self, row: Int) -> Bool {
  @below is some(below)
    and below.row - row == below.distance
    and depth(@old_rows, @fault_row, @fault_row + below.distance) >= 0
}

// Goes by indentation. It's 1 if the rows down to `last` are all in a block that `first` opens, and
// 0 if they stay in the block that `first` is in. The further out they go, the lower it is.
fn depth(rows: [SqueezedLine], first: Int, last: Int) -> Int {
  shallowest = rows[first + 1..=last].map(row => row.indent).min() else panic("last is after first")
  min(shallowest - rows[first].indent, 1)
}

fn nearest(old_rows: [SqueezedLine], fault_row: Int, step: Int, rows: [SqueezedLine]) -> Neighbor? {
  for distance in 1..=max_distance {
    neighbor = try old_rows.get(fault_row + distance * step)
    if neighbor.words >= min_words
        and only_row(old_rows, neighbor.text) is not none
        and only_row(rows, neighbor.text) is some(row) {
      return Neighbor { distance, row }
    }
  }

  none
}

fn only_row(rows: [SqueezedLine], text: [u8]) -> Int? {
  if rows.count(row => row.text == text) != 1 { return none }
  rows.find_where(row => row.text == text)
}

fn row_at(rows: [SqueezedLine], at: Size) -> Int { rows.partition_point(row => row.at <= at) - 1 }

fn squeezed_lines(source: [u8]) -> List<SqueezedLine> {
  var rows = List<SqueezedLine>(), at = 0
  for line in source.split('\n') {
    text = line.filter(byte => not tokens.spaces.has(byte))
    if not text.is_empty() {
      words = tokens.count_words(tokens.split(line))
      rows.push(SqueezedLine { at, indent: line.skip(0, tokens.spaces), text, words })
    }

    at += line.size + 1
  }

  rows
}
