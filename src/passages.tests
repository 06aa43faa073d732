// Follows a line from one version to another. A space stands for a line's end, and _ for a space.
fn follow(before: Str, line: Int, after: Str) -> Int? {
  rows_in(after).find(try rows_in(before).unique_passage(line))
}

fn rows_in(words: Str) -> ExactLines { ExactLines.of(words.replace(" ", "\n").replace("_", " ")) }

test "a line is followed through edits outside its passage, and blank lines inside it" {
  expect follow("a b c d e f g", 4, "x y b c d e f") == 5
  expect follow("a b c d e f g", 4, "b  c _\t d \r e f g") == 5
  expect follow("a b  c _ d e  f g", 6, "b c d e f") == 3
}

test "any change to the five lines loses it" {
  expect follow(
    "a b c d e f g",
    4,
    each(
      "a x c d e f g",
      "a b c d e x g",
      "a b c dx e f g",
      "a b c _d e f g",
      "a b c d_ e f g",
      "a b c d\r e f g",
      "a xb c d e f g",
      "a b c d e fx g",
      "a b x c d e f g",
      "a b c d e",
      "",
    ),
  ) is none
}

test "a passage at either end of a file is shorter, and needn't stay at that end" {
  expect follow("a b c d", 1, "x a b c y") == 2
  expect follow("a b c d", 4, "b c d x ") == 3
  expect follow("a", 1, "x a y") == 2
}

test "a passage with a twin, then or now, isn't followed, even if the two overlap" {
  expect follow("a b c a b c", 1, "a b c") is none
  expect follow("a b c", 1, "a b c x a  b c") is none
  expect follow("a a a a a", 3, "a a a a a a") is none
  expect follow("a a a a a a", 3, "a a a a a") is none
}

test "lines that aren't UTF-8 are compared as they are" {
  passage = ExactLines.of([0xff, '1']).unique_passage(1) else panic("it's the only line")
  expect ExactLines.of([0xfe, '1', '\n', 0xff, '1']).find(passage) == 2
}

type Line = a | b | blank

fn Line.letter(self) -> Str {
  if self is :blank { "" } else { @name }
}

// The passage rule in README.md, on strings that have a letter for each nonblank line.
fn model(before: [Line], index: Size, after: [Line]) -> Int? {
  above = letters(before[..index]).last_bytes(2)
  passage = above + letters(before[index..]).first_bytes(3)
  if starts(passage, before).size != 1 { return none }
  [start] = starts(passage, after) else return none
  numbers = List.filled_by(after.size, at => at + 1).filter(line => after[line - 1] is not :blank)
  numbers[start + above.size]
}

fn letters(lines: [Line]) -> Text { lines.map(line => Text(line.letter())).join("") }

fn starts(passage: Str, lines: [Line]) -> List<Int> {
  text = letters(lines)
  List.filled_by(text.size, at => at).filter(at => text[at..].starts_with(passage))
}

fn written(lines: [Line]) -> Text { lines.map(line => Text(line.letter())).join(" ") }

test "it agrees with a plain model" (before: List<Line>, at: u8, cut: Bool, added: List<Line>) {
  split = Int(at) % (before.size + 1)
  after = before[..split] + added + before[min(split + if cut { 1 } else { 0 }, before.size)..]
  for index, line in before {
    if line is :blank { continue }
    expect follow(written(before), index + 1, written(after)) == model(before, index, after)
  }
}
