fn changes(language: Language, source: Str) -> Text {
  candidates(source, language).map(fault => "{fault.correct}:{fault.faulty}").join(" ")
}

test "comparisons and truth values are flipped" {
  expect changes(:c, "a<b, a>b, a<=b, a>=b, a==b, a!=b") == "<:>= >:<= <=:> >=:< ==:!= !=:=="
  expect changes(:javascript, "a === true, a !== false") == "===:!== true:false !==:=== false:true"
  expect changes(:python, "True or False or is_True") == "True:False False:True"
}

test "a number is off by one, and keeps its form" {
  expect changes(:rust, "0..255u8 1_000_i32 0xFF 0b10 0o7")
    == "0:1 255u8:254u8 1_000_i32:1_001_i32 0xFF:0xFE 0b10:0b11 0o7:0o6"
  expect changes(:rust, "2.5 x1 pair.0 0x") == "2:3"
}

test "what only looks like a comparison is left alone" {
  expect changes(:cpp, "a->b << c >>= d <=> e; vector<T> v; bool operator==(T)") == ""
  expect changes(:go, "x = <-c; c <- y") == ""
  expect changes(:rust, "fn f<T>() -> T \{ a => a < b }") == "<:>="
}

test "comments and strings have no candidates" {
  expect changes(:python, "'1 < 2' # True == 3\nx > y") == ">:<="
}

test "a fault is removed from where an edit has moved it" {
  fault = candidates("a < b", :c)[0]
  expect fault.planted_in("a < b") == "a >= b".bytes
  expect fault.removed_from("x; a >= b; y", 5) == "x; a < b; y".bytes
}

test "any bytes can be searched, and each fault changes them" (
  source: List<u8>,
  language: Language,
) {
  for fault in candidates(source, language) { expect fault.planted_in(source) != source }
}
