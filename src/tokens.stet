// Splits source text into tokens, in the same way for every language. A fault replaces one token.

pub const spaces = ascii_set(" \t\r\n")
const comparison_signs = ascii_set("<>=!")

// A run of word bytes, a run of comparison signs, or any other single byte.
pub data Token { at: Size, text: [u8] }

pub fn Token.end(self) -> Int { @at + @text.size }

// Names, keywords and numbers are all words.
pub fn Token.is_word(self) -> Bool { is_word_byte(@text[0]) }

pub fn Token.is_among(self, texts: [Str]) -> Bool { texts.any(text => text.bytes == @text) }

pub fn count_words(among: [Token]) -> Int { among.count(token => token.is_word()) }

// A line with fewer words, such as `return False`, is written anew all the time, so a match with it
// says little. Punctuation doesn't count, since it matches by chance.
pub const words_in_a_long_line = 3

pub fn is_word_byte(byte: u8) -> Bool {
  byte.is_letter() or byte.is_digit() or byte is '_' | '$' or byte >= 0x80
}

pub fn token_at(source: [u8], at: Size) -> Token {
  require at < source.size

  var end = at + 1
  if is_word_byte(source[at]) {
    while end < source.size and is_word_byte(source[end]) { end += 1 }
  } else if comparison_signs.has(source[at]) {
    end = source.skip(at, comparison_signs)
  }

  Token { at, text: source[at..end] }
}

// Returns every token, including those in comments and strings.
pub fn split(source: [u8]) -> List<Token> {
  var found = List<Token>(), at = source.skip(0, spaces)
  while at < source.size {
    token = token_at(source, at)
    at = source.skip(token.end(), spaces)
    found.push(token)
  }

  found
}

test "words and comparisons stay whole, and spaces are dropped" {
  texts = split(" if(x_1 >=\r\n\t10)é<<=2").map(token => token.text.utf8_lossy())
  expect texts.join(" ") == "if ( x_1 >= 10 ) é <<= 2"
}

test "only spaces are left out" (source: List<u8>) {
  expect split(source).flat_map(token => copy token.text)
    == source.filter(byte => not spaces.has(byte))
}
