// Follows a fault into an edited file, by the tokens around it. Spacing and line endings play no
// part in that. Comments and strings count among those tokens, but the fault itself is only sought
// in code. This only gives a lead, and `locate.find` decides whether that's safe to act on.
import ./faults { Fault, has_text_at }
import ./neighbors { Neighbors }
import ./syntax { Role, Scanned }
import ./tokens { Token, count_words, words_in_a_long_line }

pub type Lead =
  | singled_out(at: Size)  // One faulty token has the fault's context, but for a rename.
  | mended  // The correct code is in the fault's place, and no other could be it.
  | lost(guesses: List<Size>)  // These offsets are worth a look. There may be none.

pub fn follow(fault: Fault, planted: Scanned, current: Scanned) -> Lead {
  claim if result is :singled_out(at) { has_text_at(current.bytes, at, fault.faulty) }

  lead = Search.new(fault, planted, current).conclude()
  if lead is :singled_out(at) and not has_text_at(current.bytes, at, fault.faulty) {
    panic("only a faulty token can be taken for the fault")
  }

  lead
}

// The likeliest of the lines that read as the fault's, unless the correct code has come back.
pub fn unmended_line(fault: Fault, planted: Scanned, current: Scanned) -> Size? {
  search = Search.new(fault, planted, current)
  if search.extra_correct_lines() > 0 or search.extra_faulty_lines() <= 0 { return none }

  search.offset(try search.faulty_lines().max_by(place => place.reach.left + place.reach.right))
}

// How many tokens are compared on each side. The limit keeps a repetitive file from taking
// quadratic time.
const max_reach = 100

// How many matching words make a place look like the fault's, if they don't make up its line.
const words_on_any_lines = 6

const expression_reach = 3  // tokens on each side
const landmark_words = 3    // words above a line, and below it

// A number of tokens on each side of one token.
data Reach { left: Int, right: Int }

fn Reach.covers(self, other: Reach) -> Bool { @left >= other.left and @right >= other.right }

// A token that reads as the fault or as what it replaced, and how far its context agrees with the
// fault's.
data Place { index: Size, is_faulty: Bool, is_code: Bool, reach: Reach }

type Search {
  planted: Tokenized,
  current: Tokenized,
  fault_index: Size,
  line: Reach,  // the fault's line
  // In the planted version, apart from the fault. Those in comments may have become code since.
  old_places: List<Place>,
  places: List<Place>,  // in the current version's code
  neighbors: Neighbors,
}

fn Search.new(fault: Fault, was: Scanned, now: Scanned) -> Search {
  (planted, current) = (Tokenized.of(was), Tokenized.of(now))
  fault_index =
    planted.tokens.find_where(token => token.end() > fault.at) else panic("a fault is a token")
  line = planted.line_around(fault_index)
  old_places =
    planted.places(fault, planted, fault_index).filter(place => place.index != fault_index)
  places = current.places(fault, planted, fault_index).filter(place => place.is_code)
  neighbors = Neighbors.of(was.bytes, fault.at, now.bytes)
  Search { planted, current, fault_index, line, old_places, places, neighbors }
}

fn Search.conclude(self) -> Lead {
  suspects = @suspects()
  faulty = suspects.filter(place => place.is_faulty)
  correct = suspects.filter(place => not place.is_faulty)
  if faulty is [only] and @is_singled_out(only, correct) { return :singled_out(@offset(only)) }
  if faulty.is_empty() and @is_mended(correct) { return :mended }

  guesses = if faulty.is_empty() { @faulty_lines() } else { faulty }
  :lost(guesses.map(place => @offset(place)))
}

// `place` is the only suspect that reads as the fault, and `correct` has the others.
fn Search.is_singled_out(self, place: Place, correct: [Place]) -> Bool {
  not correct.any(other => @may_be_the_mending(other, place))
    and @is_credible(place)
    and @explains_faulty_lines(place)
    and @is_where_the_fault_was(place, correct)
}

// Correct code may be the fault's place, mended by hand. That's so if it's in position, or fits
// better on either side than the faulty place does.
fn Search.may_be_the_mending(self, correct: Place, faulty: Place) -> Bool {
  @is_in_position(correct) or not faulty.reach.covers(correct.reach)
}

// The less that the neighboring lines can tell, the more the nearest tokens have to agree.
fn Search.is_where_the_fault_was(self, place: Place, correct: [Place]) -> Bool {
  match @neighbors.placement(@offset(place)) {
    :at_home => @is_in_position(place) or @is_alone(place, correct)
    :unknown => @is_in_position(place) and @has_all_its_context(place)
    :elsewhere => false
  }
}

// A line out of position may be new code, so it counts only if nothing else comes close.
fn Search.is_alone(self, place: Place, correct: [Place]) -> Bool {
  @is_faulty_line(place) and correct.is_empty() and @extra_faulty_lines() == 1
}

// The correct code is back in position, and nothing new could be the fault, moved or renamed.
fn Search.is_mended(self, correct: [Place]) -> Bool {
  correct.any(place => @is_in_position(place) and @is_credible(place))
    and @extra_faulty_lines() <= 0
    and @extra_lookalikes() <= 0
}

fn Search.offset(self, place: Place) -> Size { @current.tokens[place.index].at }

fn Search.faulty_lines(self) -> List<Place> { @places.filter(place => @is_faulty_line(place)) }

// The places that look like the fault's, and more so than any other did when it was planted.
fn Search.suspects(self) -> List<Place> {
  old_matches = Set.of(@old_places.map(place => (place.is_faulty, place.reach)))
  @places.filter(place => {
    is_old = old_matches.any(((is_faulty, reach)) => {
      is_faulty == place.is_faulty and reach.covers(place.reach)
    })

    needed = if place.reach.covers(@line) { words_in_a_long_line } else { words_on_any_lines }
    not is_old
      and (count_words(@planted.within(@fault_index, place.reach)) >= needed
        or @is_in_position(place))
  })
}

// Whether a place is between the same two lines as the fault was, and in the same expression.
fn Search.is_in_position(self, place: Place) -> Bool {
  margin = @planted.margin(@fault_index)
  before = @planted.landmarks(@fault_index, margin) else panic("a margin is inside its own file")
  after = @current.landmarks(place.index, margin) else return false
  match_but_for_a_rename(before, after)
}

// At either end of the file the fault has landmarks on one side only. Those are too few to allow a
// rename among them, unless the place is at that end too.
fn Search.has_all_its_context(self, place: Place) -> Bool {
  margin = @planted.margin(@fault_index)
  context = Reach { left: @line.left + margin.left, right: @line.right + margin.right }
  place.reach.covers(context) or @current.margin(place.index) == margin
}

fn match_but_for_a_rename(before: [Token], after: [Token]) -> Bool {
  if not have_same_shape(before, after) { return false }
  changed = List.filled_by(before.size, at => at).filter(at => before[at].text != after[at].text)
  if changed.is_empty() { return true }
  if count_words(before) - changed.size < landmark_words { return false }
  changed.all(at => {
    before[at].text == before[changed[0]].text and after[at].text == after[changed[0]].text
  })
}

// Whether only words differ.
fn have_same_shape(before: [Token], after: [Token]) -> Bool {
  if before.size != after.size { return false }
  for at, token in before {
    if token.text != after[at].text and not (token.is_word() and after[at].is_word()) {
      return false
    }
  }

  true
}

// Once `a >= b` is `not a >= b`, or 1 is -1, it's another expression.
fn Search.is_credible(self, place: Place) -> Bool {
  have_same_shape(@planted.expression(@fault_index), @current.expression(place.index))
    and not @is_another_place(place)
}

// When the fault's line is deleted, a similar one may slide up against its context. That one still
// has its own context on the other side.
fn Search.is_another_place(self, place: Place) -> Bool {
  @old_places.any(other => {
    reach = @current.agreement(place.index, @planted, other.index)
    not place.reach.covers(reach) and (reach.covers(@line) or not place.reach.covers(@line))
  })
}

fn Search.is_faulty_line(self, place: Place) -> Bool {
  place.is_code and place.is_faulty and place.reach.covers(@line)
}

// How many more lines read like the fault's than did before it was planted.
fn Search.extra_faulty_lines(self) -> Int {
  @places.count(place => @is_faulty_line(place))
    - @old_places.count(place => @is_faulty_line(place))
}

// If a place is the fault, the other lines that read like it should be as many as before. An older
// twin can hide a copy from `suspects`, but not from this count. A line as short as `return 1`
// comes and goes by chance.
fn Search.explains_faulty_lines(self, place: Place) -> Bool {
  if not @is_faulty_line(place) { return @extra_faulty_lines() <= 0 }
  @extra_faulty_lines() == 1
    or count_words(@planted.within(@fault_index, @line)) < words_in_a_long_line
}

// How many more expressions read like the fault's but for their names. One may be it, renamed.
fn Search.extra_lookalikes(self) -> Int {
  shape = @planted.expression(@fault_index)
  @current.count_lookalikes(@places, shape) - @planted.count_lookalikes(@old_places, shape)
}

fn Search.is_correct_line(self, place: Place) -> Bool {
  place.is_code and not place.is_faulty and place.reach.covers(@line)
}

fn Search.extra_correct_lines(self) -> Int {
  @places.count(place => @is_correct_line(place))
    - @old_places.count(place => @is_correct_line(place))
}

// One version of the file.
type Tokenized { bytes: [u8], tokens: List<Token>, roles: [Role] }

fn Tokenized.of(source: Scanned) -> Tokenized {
  Tokenized { bytes: source.bytes, tokens: tokens.split(source.bytes), roles: source.roles }
}

fn Tokenized.places(self, fault: Fault, planted: Tokenized, fault_index: Size) -> List<Place> {
  var found = List<Place>()
  for index, token in @tokens {
    if not token.is_among([fault.faulty, fault.correct]) { continue }
    is_faulty = token.text == fault.faulty.bytes
    is_code = @roles[token.at] is :code
    found.push(Place { index, is_faulty, is_code, reach: @agreement(index, planted, fault_index) })
  }

  found
}

// Goes outward from a token for as long as `accepts` the distance, which is negative on the left.
fn Tokenized.reach(self, index: Size, accepts: fn(Int) -> Bool) -> Reach {
  var left = 0, right = 0
  while left < min(index, max_reach) and accepts(-left - 1) { left += 1 }
  while right < min(@tokens.size - index - 1, max_reach) and accepts(right + 1) { right += 1 }
  Reach { left, right }
}

fn Tokenized.agreement(self, index: Size, other: Tokenized, other_index: Size) -> Reach {
  @reach(index, distance => {
    other.tokens.get(other_index + distance) is some(token)
      and token.text == @tokens[index + distance].text
  })
}

fn Tokenized.line_around(self, index: Size) -> Reach {
  @reach(index, distance => {
    earlier = index + distance - if distance > 0 { 1 } else { 0 }
    not @bytes[@tokens[earlier].end()..@tokens[earlier + 1].at].has('\n')
  })
}

fn Tokenized.within(self, index: Size, reach: Reach) -> List<Token> {
  @tokens[index - reach.left..index] + @tokens[index + 1..index + 1 + reach.right]
}

// The nearest tokens on each side of one, as far as the end of its statement or a comment.
fn Tokenized.expression(self, index: Size) -> List<Token> {
  line = @line_around(index)
  near = @reach(index, distance => {
    rest = @bytes[@tokens[index + distance].at..]
    is_edge = [";", `{`, "}", "#", "//", "/*"].any(edge => rest.starts_with(edge))
    distance.abs() <= expression_reach and -line.left <= distance <= line.right and not is_edge
  })

  @within(index, near)
}

fn Tokenized.count_lookalikes(self, places: [Place], shape: [Token]) -> Int {
  places.count(place => {
    place.is_code and place.is_faulty and have_same_shape(shape, @expression(place.index))
  })
}

// How many tokens above a token's line, and below it, it takes to have a few words.
fn Tokenized.margin(self, index: Size) -> Reach {
  line = @line_around(index)
  (start, end) = (index - line.left, index + line.right + 1)
  above = @reach(start, distance => {
    distance < 0 and count_words(@tokens[start + distance + 1..start]) < landmark_words
  })

  below = @reach(end - 1, distance => {
    distance > 0 and count_words(@tokens[end..end + distance - 1]) < landmark_words
  })

  Reach { left: above.left, right: below.right }
}

// A token's expression, with the margin around its line. Returns none if the file ends too soon.
fn Tokenized.landmarks(self, index: Size, margin: Reach) -> List<Token>? {
  line = @line_around(index)
  (start, end) = (index - line.left, index + line.right + 1)
  if start < margin.left or end + margin.right > @tokens.size { return none }
  @tokens[start - margin.left..start] + @expression(index) + @tokens[end..end + margin.right]
}
