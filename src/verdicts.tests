fn keys_in(contents: Str) -> List<Text> {
  trials([Source { file: "a.py", language: :python, contents: contents.bytes }])
    .map(trial => trial.key)
}

const forms: [Str] = ["x = 1", "  x = 1", "x = 1 < 1", "y = 1", ""]

test "no two faults share a key" (picks: List<u8>) {
  keys = keys_in(picks.map(pick => forms[Int(pick) % forms.size]).join("\n"))
  expect Set.of(keys).size == keys.size
}

test "no two versions of a file share a key, whatever lines they share" {
  var seen = Set<Text>()
  for first in forms {
    for second in forms {
      for third in forms {
        for key in keys_in("{first}\n{second}\n{third}") { expect seen.add(key) }
      }
    }
  }
}

test "a key lasts until its file changes" {
  expect keys_in("x = 1") == keys_in("x = 1")
  expect keys_in("x = 1") != keys_in(each("import os\n  x = 1\n", "y = 1"))
}

test "a verdict that was saved under its line's text fits no fault" {
  expect not keys_in("-1").has("a.py {digest("-1")} 1")
}

test "twin lines can't trade verdicts" {
  swapped = keys_in("def b():\n  return 1\ndef a():\n  return 1")
  expect not keys_in("def a():\n  return 1\ndef b():\n  return 1").any(key => swapped.has(key))
}

test "a key gives back its file, whatever that's named" (file: Text, at: Size) {
  expect file_in(key_of(file, digest(file), Fault { at, correct: "1", faulty: "0" })) == file
}
