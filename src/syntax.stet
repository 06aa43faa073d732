// Tells code from comments and strings, in each language that the tester knows.
import ./tokens { Token }

// `has_generics` says that < and > may be brackets.
pub table Language | has_generics: Bool | extensions: Str {
  c                | false              | "c"
  cpp              | true               | "h cc cpp cxx hh hpp hxx"
  go               | false              | "go"
  java             | true               | "java"
  javascript       | true               | "js mjs cjs ts mts cts"
  python           | false              | "py"
  rust             | true               | "rs"
}

pub fn language_of(file: Str) -> Language? {
  (_, some(extension)) = file.cut_last('.') else return none
  for language in Language.all {
    if language.extensions.words().has(extension) { return language }
  }

  none
}

// Returns the tokens outside comments and strings. Code that's interpolated into a string counts as
// part of the string.
pub fn code_tokens(source: [u8], language: Language) -> List<Token> {
  var scanner = Scanner.new(language), found = List<Token>()
  while scanner.next(source) is some(step) {
    if step is :code(token) { found.push(token) }
  }

  found
}

// A gap is a space or a comment.
pub type Role = code | literal | gap

// Returns the role of each byte. As above, interpolated code is part of its string.
pub fn roles(source: [u8], language: Language) -> List<Role> {
  var scanner = Scanner.new(language), found = List<Role>()
  while scanner.next(source) is some(step) {
    found.grow_to(min(scanner.at, source.size), step.role())
  }

  found
}

// A source and its roles, for when several steps need those.
pub data Scanned { bytes: [u8], roles: List<Role> }

pub fn Scanned.of(source: [u8], language: Language) -> Scanned {
  Scanned { bytes: source, roles: roles(source, language) }
}

// A string with backslash escapes. `hole` is what begins an interpolation in it.
data Quote { closer: List<u8>, is_multiline: Bool, hole: Text? = none }

type Nesting = string(Quote) | hole | bracket

pub type Scanner {
  language: Language,
  at: Size = 0,
  // The strings that the scanner is in, and their holes and the brackets in those, outermost first.
  open: List<Nesting> = [],
  previous: Previous = :operator,
  // For each open parenthesis, whether it holds the condition of a statement such as `if`.
  parentheses: List<Bool> = [],
}

// What JavaScript's last token was. After an operator, or anything else that a value may follow, a
// slash begins a regular expression. Elsewhere it divides.
type Previous = operator | value | dot | word_before_condition

pub fn Scanner.new(language: Language) -> Scanner { Scanner { language } }

// This is only tracked for JavaScript.
pub fn Scanner.expects_value(self) -> Bool { @previous is :operator }

// What the scanner has just moved past. A gap inside a string's hole is `literal`.
pub type Step = code(Token) | interpolated(Token) | literal | gap

fn Step.role(self) -> Role {
  match self {
    :code(_) => :code
    :interpolated(_) | :literal => :literal
    :gap => :gap
  }
}

// Every walk through a source is a loop over this. Returns none at the end.
pub fn Scanner.next(edit self, source: [u8]) -> Step? {
  if @at >= source.size { return none }
  if @open.last() is some(:string(quote)) {
    @step_in_string(source, quote)
    return :literal
  }

  is_in_hole = not @open.is_empty()
  if gap_size(source[@at..], @language) is some(size) {
    @at += size
    return if is_in_hole { :literal } else { :gap }
  }

  token = tokens.token_at(source, @at)
  if @enter_literal(source, token) { return :literal }
  @pass_code(source, token)
  if is_in_hole { :interpolated(token) } else { :code(token) }
}

fn gap_size(rest: [u8], language: Language) -> Int? {
  if rest[0].is_space() { 1 } else { comment_size(rest, language) }
}

fn Scanner.step_in_string(edit self, source: [u8], quote: Quote) {
  rest = source[@at..]
  if rest.starts_with(quote.closer) or (rest[0] == '\n' and not quote.is_multiline) {
    @at += if rest[0] == '\n' { 1 } else { quote.closer.size }
    _ = @open.pop()
    @previous = :value
  } else if rest.starts_with("\\\r\n") {
    @at += 3
  } else if (rest[0] == '\\' and not rest.starts_with(`\{`)) or rest.starts_with(`{{`) {
    @at += 2
  } else if quote.hole is some(opener) and rest.starts_with(opener) {
    @at += opener.size
    @open.push(:hole)
    @previous = :operator
  } else {
    @at += 1
  }
}

// If `token` begins a literal, moves into it or past it, and returns true.
fn Scanner.enter_literal(edit self, source: [u8], token: Token) -> Bool {
  rest = source[@at..]
  if (raw_string_size(rest, token, @language) else @regex_size(source)) is some(size) {
    @at += size
    @previous = :value
    return true
  }

  is_template = @language is :python and is_template_prefix(token.text)
  prefix_size = if is_template { token.text.size } else { 0 }
  var quote = opening_quote(rest[prefix_size..], @language) else return false
  if is_template { quote.hole = `{` }
  @at += prefix_size + quote.closer.size
  @open.push(:string(quote))
  true
}

fn Scanner.pass_code(edit self, source: [u8], token: Token) {
  rest = source[@at..]
  @at = token.end()
  if rest.starts_with("++") or rest.starts_with("--") {
    @at += 1
  } else if @language is :javascript {
    @note_previous(source[..token.at], token)
  }

  // The quotes in 1'000'000 begin no literal.
  if @language is :c | :cpp and rest[0].is_digit() {
    while source.get(@at) is some(byte) and (byte == '\'' or tokens.is_word_byte(byte)) { @at += 1 }
  }

  if not @open.is_empty() { @track_brackets(rest[0]) }
}

fn Scanner.note_previous(edit self, before: [u8], token: Token) {
  @previous = match token.text {
    ['('] => {
      @parentheses.push(@previous is :word_before_condition)
      :operator
    }
    [')'] => if @parentheses.pop() == true { :operator } else { :value }
    [']'] => :value
    ['.' | '#'] => if before.ends_with("..") { :operator } else { :dot }
    // TypeScript's `a!` is a value, but a `!` on the next line begins a new statement.
    ['!'] if @previous is :value and not before[before.trim_end().size..].has('\n') => :value
    else => if token.is_word() { word_role(token, @previous, before) } else { :operator }
  }
}

const words_before_values: [Str] = [
  "await", "break", "case", "continue", "default", "delete", "do", "else", "in", "instanceof",
  "return", "throw", "typeof", "void", "yield",
]

fn word_role(word: Token, previous: Previous, before: [u8]) -> Previous {
  // A property may be named like any keyword, and a variable may be named `of`.
  if previous is :dot { return :value }
  if word.is_among(["of"]) and (previous is :value or before.trim_end().ends_with("}")) {
    return :operator
  }

  is_for_await = previous is :word_before_condition and word.is_among(["await"])
  if is_for_await or word.is_among(["for", "if", "while", "with"]) { return :word_before_condition }
  if word.is_among(words_before_values) { :operator } else { :value }
}

fn Scanner.track_brackets(edit self, byte: u8) {
  if byte is '(' | '[' | '{' {
    @open.push(:bracket)
  } else if byte is ')' | ']' | '}' {
    _ = @open.pop()
  } else if byte == ':' and @language is :python and @open.last() is some(:hole) {
    // The rest of the hole is a format, such as #x, which is text again.
    @open[@open.size - 1] = :string(Quote { closer: ['}'], is_multiline: true, hole: `{` })
  }
}

fn is_template_prefix(word: [u8]) -> Bool {
  word.size <= 2 and word.lower_ascii().utf8_lossy() is "f" | "fr" | "rf" | "t" | "tr" | "rt"
}

fn opening_quote(rest: [u8], language: Language) -> Quote? {
  mark = try rest.first()
  if mark == '`' and language is :javascript {
    return Quote { closer: [mark], is_multiline: true, hole: `${` }
  }

  if mark is not '"' | '\'' or (language is :rust and is_lifetime(rest)) { return none }
  if language is :python | :java and rest.starts_with([mark, mark, mark]) {
    return Quote { closer: [mark, mark, mark], is_multiline: true }
  }

  Quote { closer: [mark], is_multiline: language is :rust }
}

// Tells Rust's 'a from its 'a'.
fn is_lifetime(rest: [u8]) -> Bool {
  (first, size) = rest.decode_char(1) else return false
  rest[0] == '\'' and first != '\\' and rest.get(1 + size) != '\''
}

// Returns the size of the string without escapes that begins `rest`, whose first token is `first`.
fn raw_string_size(rest: [u8], first: Token, language: Language) -> Int? {
  prefix_size = first.text.size
  if language is :go and rest[0] == '`' { return size_through(rest, 1, "`") }
  if language is :rust and first.is_among(["r", "br", "cr"]) {
    quote_at = rest.skip(prefix_size, "#")
    if rest.get(quote_at) != '"' { return none }
    return size_through(rest, quote_at + 1, concat([`"`, rest[prefix_size..quote_at]]))
  }

  if language is :c | :cpp and first.is_among(["R", "LR", "uR", "UR", "u8R"]) {
    if rest.get(prefix_size) != '"' { return none }
    bracket_at = try rest.find('(')
    return size_through(rest, bracket_at, concat([")", rest[prefix_size + 1..bracket_at], `"`]))
  }

  none
}

fn Scanner.regex_size(self, source: [u8]) -> Int? {
  rest = source[@at..]
  if @language is not :javascript or rest[0] != '/' or not @expects_value() { return none }

  var at = 1, is_in_class = false
  while at < rest.size and rest[at] != '\n' {
    if rest[at] == '/' and not is_in_class { return at + 1 }
    if rest[at] is '[' | ']' { is_in_class = rest[at] == '[' }
    at += if rest[at] == '\\' { 2 } else { 1 }
  }

  none
}

// Returns the size of the comment that begins `rest`, if one does.
pub fn comment_size(rest: [u8], language: Language) -> Int? {
  if language is :python {
    return if rest[0] == '#' { rest.find_or_end('\n') } else { none }
  }

  if rest.starts_with("/*") {
    return if language is :rust { nested_comment_size(rest) } else { size_through(rest, 2, "*/") }
  }

  is_c = language is :c | :cpp
  if rest.starts_with("//") or rest.starts_with("#!/") or rest.starts_with("#! /") {
    return if is_c { continued_line_size(rest) } else { rest.find_or_end('\n') }
  }

  if is_c and is_text_directive(rest) {
    return size_before_block_comment(rest[..continued_line_size(rest)])
  }

  none
}

// These lines of C's preprocessor hold file names and messages, and not expressions.
fn is_text_directive(rest: [u8]) -> Bool {
  directive = (rest.strip_prefix("#") else return false).trim_start()
  ["include", "error", "warning", "pragma"].any(name => directive.starts_with(name))
}

// A block comment may go on past the end of its line, unless its opener is in a string or a
// comment.
fn size_before_block_comment(line: [u8]) -> Int {
  var at = 0, is_in_string = false
  while at < line.size {
    if not is_in_string and line[at..].starts_with("/*") { return at }
    if not is_in_string and line[at..].starts_with("//") { break }
    if line[at] == '"' { is_in_string = not is_in_string }
    at += if is_in_string and line[at] == '\\' { 2 } else { 1 }
  }

  line.size
}

// Compilers allow spaces between the backslash and the end of the line.
fn continued_line_size(rest: [u8]) -> Int {
  var start = 0
  loop {
    end = start + rest[start..].find_or_end('\n')
    if end == rest.size or not rest[start..end].trim_end().ends_with("\\") { return end }
    start = end + 1
  }
}

fn nested_comment_size(rest: [u8]) -> Int {
  var at = 2, depth = 1
  while at < rest.size and depth > 0 {
    opens = rest[at..].starts_with("/*")
    if opens or rest[at..].starts_with("*/") {
      depth += if opens { 1 } else { -1 }
      at += 2
    } else {
      at += 1
    }
  }

  at
}

// What's never closed takes the rest of the file.
fn size_through(rest: [u8], start: Int, closer: [u8]) -> Int {
  offset = rest[start..].find_bytes(closer) else return rest.size
  start + offset + closer.size
}
