import ./acceptances { Version }
import ./sources { Source }

fn sample(file: Str, reason: Reason = "fine") -> Acceptance {
  version = Version.of(Source { file, language: :python, contents: "f()\nx = 18\n".bytes })
  Acceptance { anchor: version.anchor(version.trials[0]), reason }
}

test "a reviewer can read the file, the change and the reason" {
  expect written([sample("lib/a.py", `it's "fine"`)]).lines()[2]
    == "lib/a.py:2:5: `18` to `19` accepted: it's \"fine\""
}

test "any reason reads back" (reason: Reason) {
  all = [sample("a.py", reason), sample("b.py")]
  expect parse("f", written(all)) == all
}

test "any file's name reads back" (start: Text) {
  file = each(start, "<<<<<<< ", "# ", "a\nb", "\u{feff}", " ", "a: `1` to `0` accepted: ") + ".py"
  if is_inside_folder(file) { expect parse("f", written([sample(file)])) == [sample(file)] }
}

test "a file's acceptances stay in the order that they were made" {
  (first, second, other) = (sample("b.py", "z"), sample("b.py", "a"), sample("a.py"))
  expect parse("f", written([first, second, other])) == [other, first, second]
}

test "it's still understood after git or an editor has tidied it" {
  all = [sample("a.py"), sample("b.py")]
  text = written(all)
  tidied = each(text.replace("\n", "\r\n"), text.replace("\n\n", "\n"), Text(text.trim()))
  expect parse("f", tidied) == all
  expect parse("f", text + text) == all[..] + all
  expect parse("f", each("", written([]))).is_empty()
}

test "a conflict marker is refused wherever it is" {
  good = written([sample("a.py"), sample("b.py")]).lines().map(line => Text(line))
  at = each(0..=7)
  markers: List<Text> = each(["<<<<<<< HEAD"], ["=======", ">>>>>>> other"])
  expect parse("f", (good[..at] + markers + good[at..]).join("\n")) fails Unreadable { .. }
}

test "an entry that's cut short, or whose lines disagree, is refused" {
  text = written([sample("a.py")])
  damaged = each(
    Text(text.lines()[..3].join("\n")),
    Text(text[..text.size - 2]),
    text.replace("a.py:", "b.py:"),
    text.replace("`19`", "`17`"),
    text.replace("fine", " "),
    text.replace(`"own":1`, `"own":2`),
    text.replace(`"version"`, `"unknown":1,"version"`),
    text.replace("a.py", "../a.py"),
    text.replace("a.py", "/a.py"),
  )

  expect parse("f", damaged) fails Unreadable { file: "f", line: 3 }
  expect parse("f", concat([text, [0xff]])) fails Unreadable { file: "f", line: 5 }
}
