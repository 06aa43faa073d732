import ./broken_sources { Piece }

fn code(language: Language, source: Str) -> Text {
  code_tokens(source, language).map(token => token.text.utf8_lossy()).join(" ")
}

test "a file's extension gives its language" {
  expect language_of("src/a.b.py") == :python and language_of("a.ts") == :javascript
  expect language_of(each("py", "a.md", "a.c/README", "a.")) is none
}

test "comments and strings in the C family" {
  language: Language = each(:c, :cpp, :go, :java, :javascript, :rust)
  expect code(language, "a // it's 1\nb /* \" 2\n */ c") == "a b c"
  expect code(language, `a "1 \" // 2" b "\\" c '"' d '\'' e "" f`) == "a b c d e f"
  expect code(language, "a /*/ 1 */ b /* never closed 1") == "a b"
}

test "C and C++" {
  expect code(:c, "#include <a/1.h> /* 1\n 2 */\n# error 1 < 2\n#define N 3") == "# define N 3"
  expect code(:c, "// 1 \\\n 2 \\\r\n 3\na \"1 \\\r\n 2\" b") == "a b"
  expect code(:cpp, `a R"x(1 )" \)x" b 1'000'000 == R`) == "a b 1 == R"
}

test "Go and Java" {
  expect code(:go, "a `1\n\\` b") == "a b"
  expect code(:java, "a \"\"\"\n 1 \" 2\n\"\"\" b") == "a b"
}

test "Rust" {
  expect code(:rust, "a /* 1 /* 2 */ 3 */ b \"1\n2\" c") == "a b c"
  expect code(:rust, `&'a x == 'é' b'1' r#"1 " \"# r#if`) == "& ' a x == b r # if"
}

test "Python" {
  expect code(:python, "a // 2 # it's 1\nb '''1\n' 2''' c r'\\'1' d") == "a / / 2 b c r d"
  expect code(:python, `a f"{x["1"]:#x} {{ {y:'>{w}} {z[1:2]}" b rf'\{{1' f(c)`) == "a b f ( c )"
}

test "JavaScript's templates" {
  expect code(:javascript, "a `1 $\{f(\{k: `2 $\{3}`}, '`')} \\` \\$\{ \n 4` b") == "a b"
}

test "JavaScript's regular expressions and divisions" {
  expect code(:javascript, `x = /1[/"]\/2/; return /3/`) == "x = ; return"
  expect code(:javascript, `if (!/1/.a) /2'/.b`) == "if ( ! . a ) . b"
  expect code(:javascript, "if (ok)/a<2/.test(s);") == "if ( ok ) . test ( s ) ;"
  expect code(:javascript, "a / 2 / (b) / 3 // 4") == "a / 2 / ( b ) / 3"
  expect code(:javascript, "a++ / 2 // 4") == "a + / 2"
}

// Recovery relies on this, since it looks for a fault among the tokens of the whole file.
test "however broken the source, its code tokens are among all its tokens" (
  pieces: List<Piece>,
  language: Language,
) {
  source = pieces.map(piece => piece.text).join("")
  every_token = tokens.split(source)
  expect code_tokens(source, language).all(token => every_token.has(token))
}
