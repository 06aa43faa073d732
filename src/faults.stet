// Finds the faults that could be planted in a source, and plants and removes them in memory.
import json { Json }
import ./syntax { Language }
import ./tokens { Token }

// Replaces the token `correct`, at the offset `at`, with `faulty`.
pub data Fault is Json { at: Size, correct: Text, faulty: Text }

pub fn has_text_at(source: [u8], at: Size, text: Str) -> Bool {
  at + text.size <= source.size and source[at..at + text.size] == text.bytes
}

pub fn Fault.planted_in(self, original: [u8]) -> List<u8> {
  require has_text_at(original, @at, @correct)

  original[..@at] + @faulty.bytes + original[@at + @correct.size..]
}

// `at` is where the fault is now, which edits may have changed.
pub fn Fault.removed_from(self, edited: [u8], at: Size) -> List<u8> {
  require has_text_at(edited, at, @faulty)

  // Whatever was written before the fault or after it is kept.
  claim has_text_at(result, at, @correct)
  claim result[..at] == edited[..at]
  claim result[at + @correct.size..] == edited[at + @faulty.size..]

  edited[..at] + @correct.bytes + edited[at + @faulty.size..]
}

pub proof fn removing_undoes_planting(fault: Fault, original: [u8]) {
  require has_text_at(original, fault.at, fault.correct)
  claim fault.removed_from(fault.planted_in(original), fault.at) == original
}

// Returns one fault for each comparison and constant outside comments and strings, in order.
pub fn candidates(source: [u8], language: Language) -> List<Fault> {
  syntax.code_tokens(source, language).filter_map(token => {
    correct = try token.text.utf8()
    faulty = try (opposite(correct).map(text => Text(text)) else off_by_one(correct))
    if is_something_else(source, token, language) { return none }
    Fault { at: token.at, correct, faulty }
  })
}

table opposite(token: Str) -> Str? {
  "=="    => "!="
  "!="    => "=="
  "==="   => "!=="
  "!=="   => "==="
  "<"     => ">="
  ">="    => "<"
  ">"     => "<="
  "<="    => ">"
  "true"  => "false"
  "false" => "true"
  "True"  => "False"
  "False" => "True"
  else    => none
}

const decimal_digits = ascii_set("0123456789_")
const hex_digits = ascii_set("0123456789abcdefABCDEF_")

// Flips the lowest bit of a number's whole part. Unlike adding one, that keeps 255 within a byte.
fn off_by_one(token: Str) -> Text? {
  if not token[0].is_digit() { return none }
  end = match token.get(1) {
    some('x' | 'X') => token.skip(2, hex_digits)
    some('b' | 'B' | 'o' | 'O') => token.skip(2, decimal_digits)
    else => token.skip(0, decimal_digits)
  }

  pairs = "0123456789abcdefABCDEF"
  last = try token.bytes[..end].find_last_where(byte => byte != '_')
  var flipped = copy token.bytes
  flipped[last] = pairs[(try pairs.bytes.find(token[last])) ^ 1]
  flipped.into_text()
}

// Whether the token only looks like a comparison or a constant, as in a->b, List<T> or pair.0.
fn is_something_else(source: [u8], token: Token, language: Language) -> Bool {
  before = source[..token.at]
  if token.is_word() { return before.ends_with(".") and not before.ends_with("..") }

  previous = before.last()
  next = source.get(token.end())
  is_arrow = (previous == '-' and token.is_among([">"]))
    or (language is :go and token.is_among(["<"]) and next == '-')
  is_spaced = previous == ' ' and next == ' '
  may_be_bracket = language.has_generics and token.is_among(["<", ">"]) and not is_spaced
  is_arrow or may_be_bracket or (language is :cpp and before.trim_end().ends_with("operator"))
}
