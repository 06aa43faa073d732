fn source(contents: Str, file: Str = "a.py") -> Source {
  Source { file, language: :python, contents: contents.bytes }
}

// Accepts the fault at `index` in `before`, and returns those that this excuses in `after`.
fn excused(before: Str, index: Size, after: Source) -> List<Text> {
  version = Version.of(source(before))
  acceptance = Acceptance { anchor: version.anchor(version.trials[index]), reason: "fine" }
  standings([acceptance], [after]).filter_map(standing => standing.trial?.description)
}

test "an acceptance holds for the same spot in its passage, and no other" {
  expect excused("f(1, 1)\ng(1, 1)", 1, source("h(1, 1)\nf(1, 1)\n\ng(1, 1)"))
    == ["a.py:2:6: `1` to `0`"]
}

test "among twins, an acceptance holds only while the file is as it was" {
  twins = "x = 1\n".repeat(7)
  expect excused(twins, 3, source(twins)) == ["a.py:4:5: `1` to `0`"]
  expect excused(twins, 3, source(each("{twins}\n", "x = 1\n".repeat(5)))).is_empty()
}

test "an acceptance doesn't pass to another file" {
  expect excused("x = 1", 0, source("x = 1", file: "b.py")).is_empty()
}

test "an acceptance lapses if its passage has become part of a string" {
  expect excused("x = 1", 0, source("'''\nx = 1\n'''\ny = 1")).is_empty()
}

test "an acceptance of one change doesn't excuse another at the same spot" {
  version = Version.of(source("x = 1"))
  anchor = version.anchor(version.trials[0])
  expect version.follow(each(Anchor { ..anchor, faulty: "2" }, Anchor { ..anchor, correct: "3" }))
    is none
}

test "in a file that's unchanged, each acceptance holds for its own fault" (picks: List<u8>) {
  forms = ["x = 1", "  x = 1 < 1\r", "é = True", "", "# 1"]
  version = Version.of(source(picks.map(pick => forms[Int(pick) % forms.size]).join("\n")))
  for trial in version.trials { expect version.follow(version.anchor(trial)) == trial }
}

test "a reason is one line, and not blank" {
  expect Reason.of(each("", " \t", "a\nb", "a\n", "a\rb", "a\u{2028}b")) is none
  expect Reason.of(each("a", " a\tb ", `"é" \ #`)) is not none
}
