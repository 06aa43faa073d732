// Looks for JSX, which the scanner doesn't understand.
import ./syntax { Scanner, comment_size }
import ./tokens { Token }

// Whether this is a JavaScript file with a JSX tag or fragment, after which its code can't be told
// from its text. That goes for a tag in a template's hole too. TypeScript's `<T>a` is a cast.
pub fn holds_jsx(file: Str, source: [u8]) -> Bool {
  if not [".js", ".mjs", ".cjs"].any(extension => file.ends_with(extension)) { return false }

  last_closer =
    max(source.find_all_bytes("</").last() else 0, source.find_all_bytes("/>").last() else 0)
  var scanner = Scanner.new(:javascript)
  loop {
    expects_value = scanner.expects_value()
    step = scanner.next(source) else return false
    if step is :code(token) | :interpolated(token)
        and opens_tag(source, token, expects_value, last_closer) {
      return true
    }
  }
}

// A `<` opens a tag where a value may begin. After a value, it compares or shifts.
fn opens_tag(source: [u8], token: Token, expects_value: Bool, last_closer: Int) -> Bool {
  if not token.text.has('<') { return false }

  // One token may hold several operators, as in `a=><b/>`.
  first = if expects_value { 0 } else { min(token.text.skip(0, "<"), 2) }
  if token.text[first..].find('<') is some(offset) {
    return reads_as_tag(source[token.at + first + offset + 1..])
  }

  // A statement may have ended with no semicolon, and a wide space reads as part of a word. So
  // after one of those, this goes by the layout.
  after = source[token.at + 1..]
  before = source[..token.at].trim_end_chars(indentation)
  ["\n", "\u{a0}", "\u{feff}"].any(gap => before.ends_with(gap))
    and after.skip(0, tokens.spaces) == 0
    and reads_as_tag(after)
    and token.at < last_closer
}

const indentation = ascii_set(" \t")

// Whether what follows a `<` is the rest of a fragment's opener, or a name and then more of a tag.
fn reads_as_tag(after: [u8]) -> Bool {
  name = skip_gap(after)
  first = name.first() else return false
  if first == '>' { return true }
  if first.is_digit() or not tokens.is_word_byte(first) { return false }

  size = name.find_where(byte => not tokens.is_word_byte(byte) and byte is not '.' | ':' | '-')
  skip_gap(name[(size else name.size)..]).first() is some(next)
    and (tokens.is_word_byte(next) or next is '>' | '/' | '{' | '<' | '.' | ':')
}

// Skips JavaScript's spaces and comments.
fn skip_gap(source: [u8]) -> [u8] {
  var rest = source.trim_start()
  while comment_size(rest, :javascript) is some(size) { rest = rest[size..].trim_start() }
  rest
}
