// sources.tests tries each kind of tag in each kind of place.
import ./broken_sources { Piece }

test "any source can be searched for tags, and none is seen in a comment" (pieces: List<Piece>) {
  source = pieces.map(piece => piece.text).join("")
  expect holds_jsx("a.js", "x = <a/>{source}")
  expect holds_jsx("a.js", "/* <a/> */{source}") == holds_jsx("a.js", source)
}

test "an earlier comment doesn't close a tag" {
  expect not holds_jsx("a.js", "/* <a/> */{each("\"\n<$\{", "a\n<b>c")}")
}

test "a long file of wrapped comparisons is searched in one pass" {
  expect not holds_jsx("a.js", "a\n<b>c\n".repeat(200_000))
}
