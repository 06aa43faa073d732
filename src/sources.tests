import system { FakeDisk }

with Fs, Disk, FileInfo, FileControl = FakeDisk.new()

fn is_found(file: Str, contents: [u8]) -> Bool {
  io.save("./{file}", contents)
  find(io.Folder.open_to_read("."), Selection { only: [], skip: [] })
    .any(source => source.file == file)
}

const tags: [Str] = [
  "<p>It's \{f('10')}</p>",
  "<br/>",
  "<br />",
  "<>2</>",
  "<><a/></>",
  "< >2</ >",
  "< p >2</ p >",
  "<a b='2'/>",
  "<a\n  b=\{2}\n/>",
  "<a \{...b}/>",
  "<A.B>2</A.B>",
  "<svg:my-tag>2</svg:my-tag>",
  "<_é$ /* 2 */ b/>",
  "<a // 2\n>2</a>",
  "<A<T> b/>",
]

// A tag may stand in place of each @.
const places_for_values: [Str] = [
  "@",
  "x = @",
  "x=@",
  "f(@)",
  "f(a,@)",
  "[@]",
  "[...@]",
  "x = \{ a:@ }",
  "a?@:b",
  "a&&@",
  "a ?? @",
  "a==@",
  "a < @",
  "a<<@",
  "!@",
  "()=>@",
  "() => @",
  "return@",
  "return (\n  @\n)",
  "return /* 2 */ @",
  "yield @",
  "yield* @",
  "await @",
  "export default @",
  "if (a) @",
  "if (a) b; else @",
  "function f() \{}\n@",
  "x = /'/; y = @",
  "x = `$\{@}`",
]

test "a JavaScript file is left out wherever it has a tag, and a TypeScript file isn't" {
  for place in places_for_values {
    for tag in tags {
      expect not is_found("a.js", place.replace("@", tag))
      expect is_found("a.ts", place.replace("@", tag))
    }
  }
}

test "after what reads as a value, a tag is told from a wrapped comparison by its spacing" {
  before = each("import a from 'a'\n", "let a\r\n  ", "\u{feff}", "return\u{a0}")
  for tag in tags {
    expect is_found("a.js", before + tag) == tag.starts_with("< ")
  }
}

test "a tag in a string, a comment or a regular expression doesn't count" {
  for place in places_for_values {
    for tag in tags {
      line = tag.replace("\n", " ")
      pattern = "/{line.replace("/", `\/`)}/"
      for form in ["\"{line}\"", "`{tag}`", "/*{tag.replace("*/", "")}*/a", "//{line}\na"] {
        expect is_found("a.js", place.replace("@", form))
      }

      expect is_found("a.js", "x = {pattern}; f({pattern}); if (a) {pattern}.test(b)")
    }
  }
}

test "a comparison or a shift doesn't count, however much it looks like a tag" {
  operands: [Str] = [
    "a",
    "f(a)",
    "a[i]",
    "a++",
    "a--",
    "2",
    "2.",
    "'a'",
    "`$\{a}`",
    "/a/",
    "/a/g",
    "a.return",
    "a?.default",
    "this.#in",
    "of",
    "a /* 2 */",
    "if (a) b",
  ]

  for left in operands {
    for rest in ["<b>c", " <b> c", "<b/2>c", "<b && c>d", "<<b>>c", "<=b>c", "<!b>c", "</b>/g"] {
      expect is_found("a.js", "{left}{rest}; x = '</b>'")
    }
  }

  expect is_found("a.js", each("a\n  < b > c; '</b>'", "a\n<b && c>d; '</b>'", "a\n<b>c"))
  expect is_found("a.js", "x = {each(`{}`, "yield", "await")} < {each("b;", "b.c)", "2 > c")}")
}

test "in any language, one stray byte leaves a file out, and no character but zero does" (
  before: Text,
  after: Text,
  byte: u8,
  language: Language,
) {
  file = "a.{language.extensions.words().last() else panic("it has one")}"
  (head, tail) = (before.replace("\u{0}", ""), after.replace("\u{0}", ""))
  expect is_found(file, concat([head, [byte], tail])) == (1 <= byte <= 127)
  expect is_found(file, "{head}{Char(byte)}{tail}") == (byte != 0)
}
