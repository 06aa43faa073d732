// A test that takes a list of these gets a source whose strings and comments needn't be closed.
pub table Piece | text: Str {
  quote         | `"`
  apostrophe    | "'"
  backtick      | "`"
  backslash     | `\`
  slash         | "/"
  star          | "*"
  hash          | "#"
  template      | ` f"`
  raw           | " r"
  cpp_raw       | ` R"`
  hole          | `${`
  close         | "}"
  bracket       | "("
  colon         | ":"
  number        | "1"
  less          | "<"
  newline       | "\n"
}
