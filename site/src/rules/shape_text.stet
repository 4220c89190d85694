// Reads one shape of an item's text, such as "pair dark line 2 M-20 140 L-20 180".
import ./item { Brush, Paint, Shape }

// What's wrong with a line, in words for the artist.
pub data Mistake { message: Text }

const path_characters = ascii_set("MLHVCSQTAZmlhvcsqtaz0123456789+-.eE, ")

pub fn read_shape(words: [Str]) -> List<Shape> {
  if words is ["pair", ..] {
    shape = read_single(words[1..])
    return [shape, Shape { ..shape, is_mirrored: true }]
  }

  [read_single(words)]
}

fn read_single(words: [Str]) -> Shape {
  word = words.first() else ""
  paint = Paint.from_name(word) else fail not_one_of(word, "paint", Paint.all.map(it => it.name))
  (brush, used) = match words[1..] {
    ["tint", ..] => (Brush.tint, 2)
    ["line", width, ..] => (Brush.line(read_length(width)), 3)
    ["tube", width, ..] => (Brush.tube(read_length(width)), 3)
    else => (Brush.fill, 1)
  }

  Shape { paint, brush, path: read_outline(words[used..]), is_mirrored: false }
}

fn read_outline(words: [Str]) -> Text {
  match words {
    ["oval", x, y, across, down] =>
      oval(read_number(x), read_number(y), read_length(across), read_length(down))
    ["box", x, y, width, height] =>
      box(read_number(x), read_number(y), read_length(width), read_length(height))
    [] | ["oval" | "box", ..] => fail Mistake { message: outline_help }
    else => read_path(words)
  }
}

const outline_help =
  "End a shape with “oval X Y RX RY”, “box X Y W H” or a path that starts with M or m."

fn read_path(words: [Str]) -> Text {
  path = words.join(" ")

  // A word such as “moss” wasn't meant as a path.
  if not (path[0] == 'M' or (path[0] == 'm' and path.bytes.get(1) is not some('a'..='z'))) {
    fail Mistake { message: "“{words[0]}” doesn't start a shape. {outline_help}" }
  }

  stray = path[path.bytes.skip(0, path_characters)..].first_chars(1)
  if not stray.is_empty() {
    fail Mistake { message: "In this path, “{stray}” isn't a command or a number." }
  }

  path
}

fn oval(x: Int, y: Int, across: Int, down: Int) -> Text {
  half = "a{across} {down} 0 1 0"
  "M{x - across} {y} {half} {2 * across} 0 {half} {-2 * across} 0Z"
}

fn box(x: Int, y: Int, width: Int, height: Int) -> Text { "M{x} {y} h{width} v{height} h{-width}Z" }

fn read_number(word: Str) -> Int { read_within(word, -999, 999) }

fn read_length(word: Str) -> Int { read_within(word, 1, 999) }

fn read_within(word: Str, low: Int, high: Int) -> Int {
  if word.to_int() is some(number) and low <= number <= high { return number }
  fail Mistake { message: "“{word}” should be a whole number from {low} to {high}." }
}

pub fn not_one_of(word: Str, kind: Str, names: [Str]) -> Mistake {
  Mistake { message: "“{word}” isn't a {kind}. Use one of: {names.join(", ")}." }
}
