fn changes(language: Language, source: Str) -> Text {
  candidates(source, language).map(fault => "{fault.correct}:{fault.faulty}").join(" ")
}

test "comparisons and truth values are flipped" {
  expect changes(:c, "a<b, a>b, a<=b, a>=b, a==b, a!=b") == "<:>= >:<= <=:> >=:< ==:!= !=:=="
  expect changes(:javascript, "a === true, a !== false") == "===:!== true:false !==:=== false:true"
  expect changes(:python, "True or False or is_True") == "True:False False:True"
}

test "a number is off by one, and keeps its form" {
  expect changes(:rust, "0..255u8 1_000_i32 0xFF 0b10 0o7")
    == "0:1 255u8:254u8 1_000_i32:1_001_i32 0xFF:0xFE 0b10:0b11 0o7:0o6"
  expect changes(:rust, "2.5 x1 pair.0 0x") == "2:3"
}

test "what only looks like a comparison is left alone" {
  expect changes(:cpp, "a->b << c >>= d <=> e; vector<T> v; bool operator==(T)") == ""
  expect changes(:go, "x = <-c; c <- y") == ""
  expect changes(:rust, "fn f<T>() -> T \{ a => a < b }") == "<:>="
}

test "comments and strings have no candidates" {
  expect changes(:python, "'1 < 2' # True == 3\nx > y") == ">:<="
}

test "a fault is removed from where an edit has moved it" {
  fault = candidates("a < b", :c)[0]
  expect fault.planted_in("a < b") == "a >= b".bytes
  expect fault.removed_from("x; a >= b; y", 5) == "x; a < b; y".bytes
}

test "any bytes can be searched, and each fault changes them" (
  source: List<u8>,
  language: Language,
) {
  for fault in candidates(source, language) { expect fault.planted_in(source) != source }
}

// The rest of this file writes sources whose comments and strings are known, by each language's own
// rules for quoting. All that can be flipped in their code is the number 7, which no text holds.
table Mark   | text: Str {
  bait       | " 2 < true True "
  quote      | `"`
  quotes     | `"""`
  apostrophe | "'"
  backtick   | "`"
  backslash  | `\`
  slash      | "/"
  star       | "*"
  opener     | "/*"
  closer     | "*/"
  hash       | "#"
  dollar     | "$"
  open       | `{`
  close      | "}"
  left       | "("
  right      | ")"
  class      | "["
  class_end  | "]"
  colon      | ":"
  accent     | "é"
  space      | " "
  newline    | "\n"
}

// Puts a backslash before each one of `specials`, and before each backslash.
fn escaped(text: Str, specials: Str) -> Text {
  var result = text.replace(`\`, `\\`)
  for special in specials.chars { result = result.replace("{special}", "\\{special}") }
  result
}

fn on_one_line(text: Str) -> Text { text.replace("\n", " ") }
fn quoted(text: Str, mark: Str) -> Text { "{mark}{escaped(on_one_line(text), mark)}{mark}" }
fn block_comment(text: Str) -> Text { "/*{text.replace("*/", "* /")}*/" }

// A backslash at the end of a line carries a comment or a string on to the next.
fn c_forms(text: Str) -> List<Text> {
  [
    "//{text.replace("\n", "\\\n")}.\n",
    "// \\ \n{on_one_line(text)}.\n",
    block_comment(text.replace(`\`, "")),
    `"` + escaped(text, "\"\n") + `"`,
    "u8{quoted(text, `"`)}",
    "R\"end({text})end\"",
    `'"'`,
    `L'\''`,
    "7'000",
    "\n#include <sys/2.h>\n",
    "\n#pragma message({quoted(text, `"`)})\n",
    "\n#error {quoted(text, `"`)} {block_comment(text.replace(`\`, ""))}\n",
  ]
}

fn go_forms(text: Str) -> List<Text> {
  raw = "`{text.replace("`", "")}`"
  ["//{on_one_line(text)}\n", block_comment(text), quoted(text, `"`), raw, "'`'", `'"'`, `'\\'`]
}

fn java_forms(text: Str) -> List<Text> {
  block = "\"\"\"\n{escaped(text, `"`)}\"\"\""
  ["//{on_one_line(text)}\n", block_comment(text), quoted(text, `"`), block, `'"'`, `'\''`]
}

fn rust_forms(text: Str) -> List<Text> {
  flat = text.replace("*/", "* /").replace("/*", "/ *")
  [
    "//{on_one_line(text)}\n",
    "/*{flat} /*{flat} */{flat} */",
    `"` + escaped(text, `"`) + `"`,
    "r\"{text.replace(`"`, "")}\"",
    "br##\"{text.replace("##", "# # ")}\"##",
    `'"'`,
    `b'\''`,
    "'é'",
    "&'a x",
    "break 'outer",
  ]
}

fn python_forms(text: Str) -> List<Text> {
  plain = escaped(on_one_line(text), `"`).replace(`{`, `{{`).replace("}", "}}")
  [
    "#{on_one_line(text)}\n",
    quoted(text, `"`),
    "rb{quoted(text, "'")}",
    "'''{escaped(text, "'")}'''",
    "\"\"\"{escaped(text, `"`)}\"\"\"",
    "f\"{plain}\{a[2:] + {quoted(text, `"`)}}{plain}\"",
    "Rf\"{plain}\{a:#>\{2}x}{plain}\"",
    "7 // 7",
  ]
}

// A slash after the first of these begins a regular expression, and after the second it divides.
const before_patterns: [Str] = [
  "",
  "a = ",
  "a => ",
  "return",
  "a instanceof ",
  "[...",
  "if (a) b; else",
  "if (a) \{ b }\n",
  "if (ok)",
  "if (f(a, ')')) ",
  "while (a) /* 2 */ ",
  "for (;;)\n",
  "for await (a of b)",
  "for (a of ",
  "for (const \{ a } of ",
  "a\n!",
  "if (a)!",
  "break\n",
]

const before_divisions: [Str] = [
  "a", "a\n", "f(a)", "(a) ", "a[i]", "a++", "a!", "7.", "'2'", "`2`", "/2/", "/2/g", "a.default",
  "a?.in ", "this.#in", "a.if(b)", "of", "if (a) f(b)",
]

fn javascript_forms(text: Str) -> List<Text> {
  template = escaped(text, "`$")
  pattern = "/2{escaped(on_one_line(text), "/[]")}[{escaped(on_one_line(text), "]")}]/"
  literals: List<Text> = [
    "//{on_one_line(text)}\n",
    block_comment(text),
    quoted(text, `"`),
    quoted(text, "'"),
    "`{template}$\{f(\{ a: `{template}` }, {pattern}, {block_comment(text)} 2)}{template}`",
  ]

  literals
    + before_patterns.map(before => "{before}{pattern}")
    + before_divisions.map(before => "{before}/7 + {quoted("/ 2 {text}", `"`)}")
}

fn forms(language: Language, text: Str) -> List<Text> {
  match language {
    :c | :cpp => c_forms(text)
    :go => go_forms(text)
    :java => java_forms(text)
    :javascript => javascript_forms(text)
    :python => python_forms(text)
    :rust => rust_forms(text)
  }
}

fn expect_faults_at_sevens(source: Str, language: Language) {
  sevens = List.filled_by(source.size, at => at).filter(at => source[at] == '7')
  expect candidates(source, language).map(fault => Int(fault.at)) == sevens
}

test "faults are in all of the code, and in no comment or string" (
  language: Language,
  parts: List<(u8, List<Mark>)>,
  has_crlf: Bool,
) {
  var source = ""
  for (choice, marks) in parts {
    choices = forms(language, marks.map(mark => mark.text).join("") + Mark.bait.text)
    source += "{choices[Int(choice) % choices.size]}; 7; "
  }

  expect_faults_at_sevens(if has_crlf { source.replace("\n", "\r\n") } else { source }, language)
}

test "no two marks lead into or out of any kind of comment or string" {
  language: Language = each(Language.all)
  for first in Mark.all {
    for second in Mark.all {
      marks = "{first.text}{second.text}"
      for form in forms(language, "{marks}{Mark.bait.text}{marks}") {
        expect_faults_at_sevens("7; {form}; 7; {form}; 7", language)
      }
    }
  }
}

test "a script's first line is a comment" {
  expect_faults_at_sevens(
    "#!{each("", " ")}/usr/bin/env -S run 2\n7",
    each(:javascript, :python, :rust),
  )
}

test "every byte has a role, and the sevens are the only constants whose role is code" (
  language: Language,
  choice: u8,
  marks: List<Mark>,
) {
  choices = forms(language, marks.map(mark => mark.text).join("") + Mark.bait.text)
  source = "7; {choices[Int(choice) % choices.size]}; 7"
  roles = syntax.roles(source, language)
  expect roles.size == source.size
  for at, byte in source.bytes {
    if byte is '2' | '7' { expect (roles[at] is :code) == (byte == '7') }
  }
}
