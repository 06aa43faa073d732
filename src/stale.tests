// Lines are parted by ;. In `marked`, the faults up to the | have been tried. In `edited`, each @
// is where a fault should be seen.
fn expect_seen(marked: Str, edited: Str, is_known: Bool = false) {
  original = marked.replace(";", "\n").replace("|", "")
  known = if is_known { faults.candidates(original, :python) } else { [] }
  current = edited.replace(";", "\n").replace("@", "")
  var seen = copy current
  tried = Tried { end: marked.find_or_end('|') }
  for sighting in reverse find(original, current, :python, tried, known) {
    above = current.lines()[..sighting.at.line - 1].sum(line => line.size + 1)
    seen.insert(above + sighting.at.column - 1, "@")
  }

  expect seen.replace("\n", ";") == edited
}

const fee = "def fee(age):;  if age >= LIMIT:;    return 9|;  log(age);  return 5"

test "a tried fault is seen where it is now, spacing and comments aside" {
  expect_seen(fee, "# mine;def fee(age):;  if age@<LIMIT: # a;    return 9;  log(age);  return 5")
  expect_seen(fee, "def cost(age):;  if age @< LIMIT:;    return @8;  return 4")
}

test "a change that was never planted isn't seen" {
  expect_seen(fee, "def fee(age):;  if age >= LIMIT:;    return 9;  log(age);  return 4")
  expect_seen(fee, "def fee(age):;  if age < ADULT:;    return 80;  log(age);  return 5")
  expect_seen("f():; 0,|; 0,; 0,", "f():; 0,; 1,; 0,")
}

test "a faulty line doesn't count in a comment or a string, or if the correct one is still there" {
  expect_seen(fee, "def fee(age):;  # if age < LIMIT:;  if is_adult(age):;    return 9")
  expect_seen("a(b);x=1", "a(b);''';x=0;'''")
  expect_seen(fee, "def fee(age):;  if age < LIMIT:;    pay();  if age >= LIMIT:;    return 9")
  expect_seen("def f(a):;  return True", "def f(a):;  if a:;    return False;  return True")
  expect_seen("if a:;  log(a);return True", "if a:;  log(a);  return False;return True")
  expect_seen("a(b);x = 1;x = 0;c(d)", "a(b);e();x = 1;x = 0;f();c(d)")
}

test "twins neither hide a fault nor are taken for it" {
  expect_seen("f():; 0,|; 0,; 1,;g()", "a();f():; @1,; 0,; 1,;g();b()")
  expect_seen("f():; 1,; 0,; 0,|; 1,", "f():; 1,; 0,; @1,; 1,")
  expect_seen("def f(a):;  return True", "def f(a):;  return @False;def g(a):;  return True")
  expect_seen(
    "def f(a):;  if a > 0:;    g()",
    "def f(a):;  if a @<= 0:;    g();def h(a):;  if a > 0:",
  )
  expect_seen("if a:;  x = 0;x = 1", "if a:;  x = @1;x = 1;def g(a):;  pass")
}

test "a faulty line is followed when it's moved, unless it's short and in new code" {
  two = "def f(a):;  return True;def g(a):;  return False"
  expect_seen(two, "def g(a):;  return False;def f(a):;  return True")
  expect_seen(two, "def g(a):;  return False;def f(a):;  return @False")
  expect_seen("x = 1;a(b);c(d)", "a(b);c(d);x = @0")
  expect_seen("ok = n < max;a(b)", "a(b);def f():;  ok = n @>= max")
  expect_seen(
    "def f(a):;  return True;h(b)",
    "def f(a):;  return a.on;h(b);def g(a):;  return False",
  )
}

test "a fault that's known to be back is followed through an edit to one side of its line" {
  form = "def fee(age):;  _;    return 9;  log(age);  return 5"
  line = each(
    "if age @< ADULT:",
    "if years @< LIMIT:",
    "if age @< LIMIT and is_member:",
    "if age >= LIMIT:",
    "if age >= ADULT:",
    "if age <= LIMIT:",
    "if is_adult(age):",
  )

  expect_seen(fee, form.replace("_", line), is_known: true)
}

type Body = one_liner | guard_clause | branches | settings

fn function(body: Body, name: Str) -> Text {
  "def {name}(self):;" + match body {
    :one_liner => "  return True;"
    :guard_clause => "  if self.{name}_is_on:;    return False;  return True;"
    :branches => "  if self.size > 0:;    return True;  else:;    return True;"
    :settings => "  self.flags = [;    0,;    0,;    1,;  ];"
  }
}

test "among functions that are added, moved and commented, just the fault that's back is seen" (
  bodies: [Body; 4],
  choice: u8?,
  moves: List<(u8, u8)>,
  additions: List<(u8, Body)>,
) {
  var functions = List.filled_by(4, number => function(bodies[number], "old_{number}"))
  original = functions.join("")
  if choice is some(number) {
    edit chosen = functions[Int(number) % 4]
    all = faults.candidates(chosen, :python)
    fault = all[Int(number) / 4 % all.size]
    chosen = Fault { ..fault, faulty: "@{fault.faulty}" }.planted_in(chosen).utf8_lossy()
  }

  for (from, to) in moves { functions.swap(Int(from) % 4, Int(to) % 4) }
  for number, (place, body) in additions.first_items(3) {
    functions.insert(Int(place) % (functions.size + 1), "# new;" + function(body, "new_{number}"))
  }

  expect_seen(original, functions.join(""))
}
