// How one line of an item's text is taken apart, whether to read it or to edit around it.

// The line's first word, or nothing if it has none.
pub fn keyword_of(line: Str) -> Str {
  for word in line.words() { return word }
  ""
}

// A comment has a line of its own, or ends a `layer` line. Elsewhere a # can be part of a name, and
// so can one that starts the word after “as”.
pub fn without_comment(line: Str) -> Text {
  keyword = keyword_of(line)
  if keyword.starts_with("#") { return "" }
  if keyword != "layer" { return line }
  words = line.words().list()
  for at in 1..words.size {
    if words[at].starts_with("#") and words[at - 1] != "as" { return words[..at].join(" ") }
  }

  line
}
