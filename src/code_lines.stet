// A source's lines, less their spacing and comments, so that two versions can be compared by their
// code. Strings are kept as they are (see lines.stet).
import ./syntax { Language, Role, Scanned }
import ./tokens { is_word_byte }

// `text` only has a space where it parts two words, or in a string. `offsets` says where each of
// its bytes is in the source.
pub data CodeLine { text: List<u8>, offsets: List<Size>, indent: Int }

// `rows` has no line that's blank or only a comment.
pub type CodeLines { pub readonly rows: List<CodeLine>, roles: List<Role> }

// A byte of code, as the text of its line and its index in that.
pub data Reading { text: List<u8>, index: Int }

const byte_order_mark = "\u{feff}"

pub fn CodeLines.of(source: [u8], language: Language) -> CodeLines {
  CodeLines.new(Scanned.of(source, language))
}

pub fn CodeLines.new(take scanned: Scanned) -> CodeLines {
  Scanned { bytes: source, roles } = take scanned
  var rows = List<CodeLine>()
  var start = if source.starts_with(byte_order_mark) { byte_order_mark.size } else { 0 }
  for line in source[start..].split('\n') {
    row = code_between(source, roles, start, start + (line.strip_suffix("\r") else line).size)
    if not row.text.is_empty() { rows.push(row) }
    start += line.size + 1
  }

  CodeLines { rows, roles }
}

fn code_between(source: [u8], roles: [Role], start: Int, end: Int) -> CodeLine {
  var row = CodeLine { text: [], offsets: [], indent: source[start..end].skip(0, tokens.spaces) }
  for at in start..end {
    if roles[at] is :gap { continue }
    is_after_a_word = row.text.last() is some(previous) and is_word_byte(previous)
    if is_after_a_word and roles[at - 1] is :gap and is_word_byte(source[at]) {
      row.text.push(' ')
      row.offsets.push(at - 1)
    }

    row.text.push(source[at])
    row.offsets.push(at)
  }

  row
}

// `at` is the offset of a byte of code.
pub fn CodeLines.row_at(self, at: Size) -> Int {
  @rows.partition_point(row => row.offsets[0] <= at) - 1
}

pub fn CodeLines.count(self, text: [u8]) -> Int { @rows.count(row => row.text == text) }

// Returns none unless the byte at that offset is code.
pub fn CodeLines.reading(self, at: Size) -> Reading? {
  if @roles[at] is not :code { return none }
  row = @rows[@row_at(at)]
  Reading { text: row.text, index: row.offsets.partition_point(offset => offset < at) }
}

// Returns where a byte of a row's text is in the source, or none if that's in a string.
pub fn CodeLines.code_offset(self, row: Int, index: Int) -> Size? {
  at = @rows[row].offsets[index]
  if @roles[at] is :code { at } else { none }
}

fn texts(source: Str) -> Text {
  CodeLines.of(source, :javascript).rows.map(row => row.text.utf8_lossy()).join("|")
}

test texts {
  "\u{feff}if (a  <  b) return/**/c // 2\r\n\n// 2\n  f( )" => "if(a<b)return c|f()"
  "a = 'b  // c' + `d \r\n  e` /* 2\n2 */ + 1"              => "a='b  // c'+`d |  e`|+1"
}
