const shop = """
  def price(weight, limit):
      base = lookup(weight)
      if weight < limit:
          return base
      return base + surcharge(weight)

  def refund(order):
      if order.is_late:
          return 0
      notify(order.customer)
      if order.is_lost:
          return 1
      archive(order, reason)

  """

// Plants the first fault that replaces `correct`, makes each edit, and says what's found.
fn after_edits(source: Str, correct: Str, edits: [(Str, Str)]) -> Text {
  fault = faults.candidates(source, :python).filter(each => each.correct == correct)[0]
  var current = fault.planted_in(source).utf8_lossy()
  for (before, after) in edits {
    expect current.contains(before)
    current = current.replace(before, after)
  }

  match find(fault, :python, source, current) {
    :planted(at) => "line {current[..at].count("\n") + 1}"
    :removed => "removed"
    :unclear(guesses) => "unclear {guesses.map(at => current[..at].count("\n") + 1)}"
  }
}

fn comparison_after(edits: [(Str, Str)]) -> Text { after_edits(shop, "<", edits) }
fn constant_after(edits: [(Str, Str)]) -> Text { after_edits(shop, "0", edits) }

test "a fault is found after edits around it" {
  expect comparison_after([]) == "line 3"
  expect comparison_after([("def price", "import os\n\ndef price")]) == "line 5"
  expect comparison_after([("if weight >= limit:", "a()\n    if weight >= limit:\n  b()")])
    == "line 4"
  expect comparison_after([("\n", "\r\n"), ("    ", "\t"), (" >= ", ">=")]) == "line 3"
}

test "a fault is found on the first or the last line, once it no longer is" {
  expect after_edits("x = 0\nshow(x)", "0", [("x = 1", "import os\nx = 1")]) == "line 2"
  expect after_edits("x = 0", "0", [("x = 1", "import os\nx = 1\ny = 1")]) == "line 2"
  expect after_edits("x = 0", "0", [("x = 1", "y = 1")]) == "unclear []"
}

test "a copy at the end of the file isn't taken for a mended fault that used to be there" {
  edited = "a < b\ndef g(a, b):\n  return a >= b"
  expect after_edits("def f(a, b):\n  return a < b", "<", [("a >= b", edited)]) == "unclear [4]"
}

test "a fault is found after a comment on its line, but a rename there makes it unclear" {
  expect comparison_after([("limit", "ceiling")]) == "unclear [3]"
  expect comparison_after([("base", "cost")]) == "line 3"
  expect comparison_after([(">= limit:", ">= limit:  # light parcels")]) == "line 3"
}

test "a fault is found where its function has moved" {
  function = shop.cut_text("\n\n").0.replace("<", ">=")
  expect comparison_after([(function, ""), ("reason)\n", "reason)\n{function}")]) == "line 12"
}

test "the developer's own code isn't taken for the fault" {
  expect comparison_after([("def price", "ok = size >= limit\ndef price")]) == "line 4"
  expect constant_after([("def price", "def one():\n    return 1\ndef price")]) == "line 11"
  expect comparison_after([("archive", "if weight < limit: archive")]) == "line 3"
}

test "a fault that was mended by hand is seen to be gone" {
  expect comparison_after([(">=", "<"), ("archive", "store")]) == "removed"
  expect constant_after([("1\n    notify", "0\n    notify"), ("base", "cost")]) == "removed"
}

test "a copied fault is unclear, even if one copy is mended" {
  copied = ("reason)\n", "reason)\n    if weight >= limit:\n        pass\n")
  expect comparison_after([copied]) == "unclear [3, 14]"
  expect comparison_after([(">=", "<"), copied]) == "unclear [14]"
}

test "a deleted fault is unclear, and its twin is left alone" {
  expect comparison_after([("    if weight >= limit:\n", "")]) == "unclear []"
  expect constant_after([("return 1\n    notify", "notify")]) == "unclear [11]"
  expect constant_after([
    ("1\n    notify(order.customer)\n    if order.is_lost:\n        return ", ""),
  ]) == "unclear [9]"
}

test "when one of two twin lines is deleted, it's unclear which" {
  source = "if is_cached(name, size):\n  return True\nreturn False\n"
  expect after_edits(source, "True", [("  return False\n", "")]) == "unclear [2]"
}

test "a fault that the developer has built on is unclear" {
  expect comparison_after([("if weight", "if not weight")]) == "unclear [3]"
  expect comparison_after([(">=", "<=")]) == "unclear []"
  expect comparison_after([("weight >= limit", "limit >= weight")]) == "unclear []"
  rewritten = each("-1", "1.5", "1 - rate")
  expect constant_after([("1\n    notify", "{rewritten}\n    notify")]) == "unclear [9]"
}

test "a new line in the fault's old position isn't taken for it" {
  value = each(0, 1)
  inserted = "{value}\n    if rush:\n        return 1\n    log()\n    notify"
  expect constant_after([("1\n    notify", inserted)]).starts_with("unclear")
}

test "a different line with only one of the fault's neighbors isn't taken for it" {
  expect comparison_after([("if weight >= limit", "check(size)\n    if size >= limit")])
    == "unclear [4]"
}

const door = """
  class Door:
      def is_ready(self):
          return True

      def open(self):
          self.motor.start()

      def close(self):
          self.motor.stop()

  """

test "a new method's `return False` isn't taken for a fault that was rewritten" {
  rewritten = ("return False", "return self.motor.is_idle()")
  added = "def is_locked(self):\n        return False\n\n    def"
  expect after_edits(door, "True", [rewritten, ("def close", "{added} close")]) == "unclear [9]"
  expect after_edits(door, "True", [rewritten, ("def open", "{added} open")]) == "unclear [6]"
}

test "a new function isn't taken for a deleted one because both have an `else`" {
  deleted = "def a(x):\n  if x.on:\n    x.go()\n  else:\n    return True\n"
  added = "def c(x):\n  if x.up:\n    x.run()\n  else:\n    return False\n"
  (first, second) = ("def f(y):\n  y.stop()\n", "def g(z):\n  z.wait()\n")
  for (source, edited) in [
    (deleted + first + second, first + added + second),
    (first + second + deleted, added + first + second),
  ] {
    expect find(faults.candidates(source, :python)[0], :python, source, edited) is :unclear(_)
  }
}

test "a fault on the first line is found after a line is added below it" {
  expect after_edits("a = b < c\nshow(a)", "<", [("show", "log()\nshow")]) == "line 1"
}

test "a fault whose place is unclear can still be seen to be unmended" {
  fault = faults.candidates(shop, :python).filter(each => each.correct == "0")[0]
  current = shop.replace("return 0", "# late\n        return 1\n        # no refund")
  expect find(fault, :python, shop, current) is :unclear(_)
  expect find_unmended(fault, :python, shop, current) is not none

  // The line's twin, which was always there, isn't held against the developer.
  expect find_unmended(fault, :python, shop, shop.replace("return 0", each("", "return None")))
    is none
}

// Both versions have ; between their lines. The fault is `>=` in place of the `<` that's in [ ].
fn is_unclear(marked: Str, edited: Str) -> Bool {
  fault = Fault { at: marked.find_or_end('['), correct: "<", faulty: ">=" }
  original = marked.replace("[<]", "<").replace("; ", " \n")
  find(fault, :python, original, edited.replace("; ", " \n")) is :unclear(_)
}

test "an older twin doesn't hide that the fault was copied, deleted or pushed aside" {
  expect is_unclear(
    "ok = n [<] max; a(b, c); d(e, f); ok = n >= max; g(h, i)",
    "ok = n >= max; ok = n >= max; a(b, c); d(e, f); ok = n >= max; g(h, i)",
  )
  expect is_unclear(
    "a(b, c); big = m < max; ok = n [<] max; ok = n >= max; ok = n >= max",
    "a(b, c); big = m < max; ok = n >= max; ok = n >= max",
  )
  expect is_unclear(
    "ok = n [<] max; ok = n >= max; ok = n >= max",
    "ok = n >= max; ok = m >= max; ok = n >= max; ok = n >= max",
  )
}

test "a new line beside a renamed fault isn't taken for its mending" {
  expect is_unclear(
    "a(b, c); d(e, f); ok = n [<] max",
    "a(b, c); d(e, f); ok = n < cap; ok = n >= top",
  )
}

test "a new faulty line isn't taken for a fault that was mended or deleted" {
  expect is_unclear("ok = n [<] max; a(b, c); d(e)", "ok = n < max; ok = n >= cap; a(b, c); d(e)")
  expect is_unclear("ok = n [<] max; d(e); a(b, c)", "ok = n < max; a(b, c); ok = n >= max")
  expect is_unclear(
    "ok = n >= max; ok = n < max; ok = n [<] max",
    "ok = n < max; ok = n < max; ok = n >= max",
  )
}

test "a similar line that has moved into the fault's position isn't taken for it" {
  expect is_unclear(
    "ok = n >= max; ok = m >= max; ok = n [<] max",
    "ok = n >= max; ok = n >= max; ok = m >= max",
  )
}

test "a copy isn't taken for a mended fault, even if it has more of the context" {
  expect is_unclear(
    "ok = n [<] max; a(b, c); a(b, c); d(e, f); a(b, c); d(e, f)",
    "ok = n < top; a(b, c); a(b, c); d(e, f); ok = n >= top; a(b, c); d(e, f)",
  )
}

test "a fault that was renamed and copied is unclear" {
  expect is_unclear(
    "big = all >= max; a(b, c); ok = n [<] max",
    "big = all >= max; a(b, c); ok = k >= max; ok = k >= max",
  )
  expect is_unclear(
    "a(b, c); ok = n [<] max; ok = m >= max",
    "ok = k >= max; a(b, c); ok = k >= max; ok = k >= max; ok = m >= max",
  )
  expect is_unclear(
    "a(b, c); ok = n < max; ok = n [<] max",
    "a(b, c); a(b, c); ok = n < top; ok = n >= cap; ok = n >= top",
  )
}

test "correct code in the fault's position isn't a mending while the fault may be elsewhere" {
  expect is_unclear(
    "ok = n < max; a(b, c); ok = n >= max; ok = n < max; ok = n [<] max",
    "ok = n < max; ok = n < max; a(b, c); ok = n >= max",
  )
  expect is_unclear(
    "ok = n >= max; a(b, c); d(e); ok = n [<] max; ok = n >= cap",
    "a(b, c); d(e); ok = n < max; ok = n >= max; ok = n >= cap",
  )
  expect is_unclear(
    "ok = n [<] max; a(b, c); d(e, f); ok = n >= cap; ok = n >= max",
    "ok = n < max; a(b, c); d(e, f); ok = n >= max; ok = n >= max",
  )
  expect is_unclear(
    "big = all >= max; a(b, c); ok = not n >= max; ok = n < cap; ok = n >= max; d(e, f); ok = n [<] max",
    "a(b, c); ok = not k >= max; ok = k < cap; ok = k >= max; d(e, f); ok = m < max; ok = k >= max",
  )
}

test "a similar correct line doesn't pass for the mending that `resolved` asks for" {
  fault = faults.candidates("a(b)\nok = n < max", :python)[0]
  expect find_unmended(fault, :python, "a(b)\nok = n < max", "a(b)\nok = m < max\nok = n >= max")
    == 25
}

// The model follows the faulty line through the edits, so it knows the answer without any search.
data Line { text: Text, has_fault: Bool = false }
type Edit = insert(at: u8, form: u8) | delete(at: u8) | move(from: u8, to: u8) | indent(at: u8)

// Each has a comparison and a constant that other lines have too. It has two names of its own,
// since replacing a line by one that differs in a single name gives the same bytes as a rename.
fn numbered_line(number: Int, form: Int) -> Line {
  comparison = if form % 2 == 0 { "<" } else { ">=" }
  Line {
    text: "if item_{number} {comparison} limit_{number}: total_{number} = {form / 2 % 2} * rate_{number}",
  }
}

test "whole lines can be added, moved and deleted without misleading it" (
  choice: u8,
  edits: List<Edit>,
) {
  var lines = List.filled_by(8, number => numbered_line(number, number))
  original = lines.map(line => line.text).join("\n")
  fault = faults.candidates(original, :python)[Int(choice) % 16]
  row = original[..fault.at].count("\n")
  lines[row] = Line { text: fault.planted_in(original).utf8_lossy().lines()[row], has_fault: true }
  for number, change in edits {
    if lines.is_empty() { break }
    match change {
      :insert(at, form) => lines.insert(Int(at) % lines.size, numbered_line(8 + number, form))
      :delete(at) => _ = lines.remove(Int(at) % lines.size)
      :move(from, to) => lines.swap(Int(from) % lines.size, Int(to) % lines.size)
      :indent(at) => lines[Int(at) % lines.size].text.insert(0, "  ")
    }
  }

  current = lines.map(line => line.text).join("\n")
  finding = find(fault, :python, original, current)
  expect finding is not :removed
  if finding is :planted(at) { expect lines[current[..at].count("\n")].has_fault }

  // However unclear that is, `resolved` is refused just while the faulty line is there.
  expect find_unmended(fault, :python, original, current).map(at => current[..at].count("\n"))
    == lines.find_where(line => line.has_fault)
  mended = lines.map(line => if line.has_fault { original.lines()[row] } else { line.text[..] })
  expect find_unmended(fault, :python, original, mended.join("\n")) is none
}

// In real code the same few lines come up in one function after another. Each of these has its
// constant on such a line.
type Shape = one_liner | guard_clause | last_branch | last_line
type Fate = kept | rewritten | replaced | line_deleted | function_deleted

fn method(shape: Shape, number: Int, statement: Str) -> Text {
  body = match shape {
    :one_liner => "    {statement}"
    :guard_clause => "    if self.flag_{number}:\n      {statement}\n    self.step_{number}()"
    :last_branch =>
      "    if self.flag_{number}:\n      self.step_{number}()\n    else:\n      {statement}"
    :last_line => "    self.step_{number}()\n    {statement}"
  }

  "  def method_{number}(self):\n{body}\n\n"
}

test "whatever became of the fault, a line in a new function isn't taken for it" (
  shapes: [Shape; 4],
  choice: u8,
  fate: Fate,
  added: List<(u8, Shape)>,
) {
  var methods = List.filled_by(4, number => method(shapes[number], number, "return True"))
  original = "class Door:\n{methods.join("")}"
  chosen = Int(choice) % 4
  fault = faults.candidates(original, :python)[chosen]

  // The @ marks the fault, and is taken out before the search.
  methods[chosen] = match fate {
    :kept => method(shapes[chosen], chosen, "return @False")
    :rewritten => method(shapes[chosen], chosen, "return self.ask()")
    :replaced => method(shapes[chosen], chosen, "raise NotImplementedError")
    :line_deleted => method(shapes[chosen], chosen, "")
    :function_deleted => ""
  }

  for number, (place, shape) in added.first_items(2) {
    before = Int(place) % 4

    // A function that takes the very place of a deleted one is the same edit as a rename.
    if fate is :function_deleted and (before == chosen or before == chosen + 1) { continue }
    methods[before].insert(0, method(shape, 4 + number, "return False"))
  }

  marked = "class Door:\n{methods.join("")}"
  finding = find(fault, :python, original, marked.replace("@", ""))
  expect finding is not :removed
  if finding is :planted(at) { expect marked[at] == '@' }
  if fate is :kept and added.is_empty() { expect finding is :planted(_) }
}

// Each is a way to keep a line, in place of the _, as text that isn't code.
const text_forms: [(Language, Str)] = [
  (:python, "# _"),
  (:python, "log(a)  # _"),
  (:python, "'_'"),
  (:python, "'''\n_\n'''"),
  (:c, "// _"),
  (:c, "// old: \\\n_"),
  (:cpp, "R\"(\n_\n)\";"),
  (:go, "`\n_\n`"),
  (:java, "/*\n_\n*/"),
  (:javascript, "`\n_\n`"),
  (:rust, "/* /* */\n_\n*/"),
]

test "text in a comment or a string is taken neither for the fault nor for its mending" {
  (language, form) = each(text_forms)
  (above, below) = each(("start(job, log)\n", "\nstop(job, log)"), ("", "\nstop(job)"), ("", ""))
  original = "{above}ok = size < limit{below}"
  fault = Fault { at: above.size + 10, correct: "<", faulty: ">=" }
  expect faults.candidates(original, language) == [fault]

  // The @ marks the fault, and is taken out before the search.
  for live in [
    "ok = size @>= limit",
    "ok = size @>= most",
    "ok = size < limit",
    "ok = fits()",
    "",
  ] {
    for kept in ["ok = size >= limit", "ok = size < limit"] {
      text = form.replace("_", kept)
      for lines in ["{text}\n{live}", "{live}\n{text}"] {
        marked = above + lines + below
        current = marked.replace("@", "")
        match find(fault, language, original, current) {
          :planted(at) => expect marked[at] == '@'
          :removed => expect live == "ok = size < limit"
          :unclear(guesses) => expect guesses.all(at => marked[at] == '@')
        }

        unmended = find_unmended(fault, language, original, current)
        if unmended is some(at) { expect marked[at] == '@' }
        if live == "ok = size @>= limit" { expect unmended is not none }
      }
    }
  }
}

// Lines whose fault is at the @, split into the pieces that spacing may come between. The ~ is a
// space inside a string.
const split_lines: [(Language, Str)] = [
  (:python, "return self . age @< 18 or self . is_ward ( 'of~court' )"),
  (:python, "ok = is_adult ( age ) @!= True"),
  (:python, "BACKOFF = @0 . 5"),
  (:python, "show ( a < b , a @< b , f'\{a}~#~\{b}' )"),
  (:c, "if ( ! ( q -> size @!= q -> ring . cap ) ) i ++ ;"),
  (:cpp, "n = a @< b ? 1'000 : 2'000 ; stop ( ) ;"),
  (:javascript, "ok = n @< max && /a~b/ . test ( `c~$\{d}` ) ;"),
]

const new_pieces: [Str] = [
  "not", "!", "-", "+", "other", "False", "25", "1'500", "'of~~court'", "<",
]

// The result is every way to add, drop or replace one piece other than the fault.
fn rewritings(pieces: [Str]) -> List<Text> {
  var all = List<Text>()
  for at in 0..=pieces.size {
    before = pieces[..at].join(" ")
    for added in new_pieces { all.push("{before} {added} {pieces[at..].join(" ")}") }
    if at == pieces.size or pieces[at].starts_with("@") { continue }
    after = pieces[at + 1..].join(" ")
    all.push("{before} {after}")
    for added in new_pieces {
      if added != pieces[at] { all.push("{before} {added} {after}") }
    }
  }

  all
}

// Plants the fault that's marked in `line`, puts `edited` in that line's place, and adds a line at
// the top. Returns whether recovery would change anything.
fn is_removed(language: Language, line: Str, edited: Str) -> Bool {
  in_file = "start(job, log, queue);\n_\nstop(job, log, queue);\n"
  marked = in_file.replace("_", line.replace("~", " "))
  planted = marked.replace("@", "")
  flip = faults.candidates(planted, language).first_where(fault => fault.at == marked.find('@'))
    else panic("the mark is at a fault")
  fault = Fault { at: flip.at, correct: flip.faulty, faulty: flip.correct }
  current = "begin();\n{in_file.replace("_", edited.replace("~", " "))}"
  :planted(at) =
    find(fault, language, flip.planted_in(planted), current.replace("@", "")) else return false
  expect current[at] == '@'
  true
}

test "no change to the code on the fault's line lets it be removed" {
  (language, line) = each(split_lines)
  for edited in rewritings(line.words().list()) { expect not is_removed(language, line, edited) }
}

test "spacing and comments on the fault's line don't stop it from being removed" {
  (language, line) = each(split_lines)
  comment = if language is :python { "# a < b" } else { "/* a < b */ // not 0" }
  squeezed = line.replace(" ( ", "(").replace(" . ", ".").replace(" ;", ";")
  for edited in [line[..], squeezed, line.replace(" ", " \t "), "{line}\r", "{line} {comment}"] {
    expect is_removed(language, line, edited)
    expect is_removed(language, edited, line)
  }
}

// Such a file could have been made by adding either line, so neither is known to be the fault.
test "wherever a line is, a copy that could as well be the fault makes it unclear" {
  (correct, faulty) =
    each(("ready = True", "ready = False"), ("1,", "0,"), ("ok = n < max", "ok = n >= max"))
  above = each("", "# a\n", "import os\nname = os.getenv(HOME)\n", "is_up = False\n", "f(\n")
  below = each("", "\n", "\n)", "\n# b", "\nshow(name, path)\nstop(job)\n", "\nis_down = False")
  original = above + correct + below
  fault = faults.candidates(original, :python).filter(each => each.at >= above.size)[0]
  for between in ["\n", "\n\n", "  # c\n", "\n# or else\n", "\n  ", "\nlog(name)\n"] {
    for (before, after) in [("", ""), ("import sys\n", ""), ("", "\nsys.exit()")] {
      current = before + above + faulty + between + faulty + below + after
      expect find(fault, :python, original, current) is :unclear(_)
    }
  }
}

test "a fault at an end of the file is still found if its twin is old, or somewhere else" {
  (setup, work) = ("import os\nname = os.getenv(HOME)\n", "\nshow(name, path)\nstop(job)\n")
  reset = "def reset():\n    ready = False\n"
  expect after_edits("{setup}ready = True\n", "True", [("False\n", "False\n{reset}")]) == "line 3"
  expect after_edits("{setup}ready = True", "True", [("import", "ready = False\nimport")])
    == "line 4"
  expect after_edits("ready = True{work}", "True", [("stop", "ready = False\nstop")]) == "line 1"
  expect after_edits("{setup}ready = False\nready = True", "True", [("import os", "import os, io")])
    == "line 4"
  expect after_edits("def is_up(host):\n  return True\n", "True", [
    ("False\n", "False\ndef is_down(name):\n  return False\n"),
  ]) == "line 2"
}
