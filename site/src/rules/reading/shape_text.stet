// Reads one shape of an item's text, such as "pair dark line 2 M-20 140 L-20 180".
import ../item { Brush, Paint, Shape }
import ./mistake { Mistake, not_one_of }
import ./path_data { PathData, read_path, starts_a_path }

// What comes after a line's colon, which is no shape, or one, or one and its mirror image.
pub data Shapes { list: List<Shape>, path_flaw: Mistake? = none }

pub fn read_shapes(words: [Str]) -> Shapes {
  if words is ["nothing"] { return Shapes { list: [] } }
  is_mirrored_too = words is ["pair", ..]
  (paint, brush, outline) = read_style(if is_mirrored_too { words[1..] } else { words })
  PathData { text, flaw } = take read_outline(outline)
  shape = Shape { paint, brush, path: text, is_mirrored: false }
  Shapes {
    list: if is_mirrored_too { [shape, Shape { ..shape, is_mirrored: true }] } else { [shape] },
    path_flaw: flaw,
  }
}

// Returns the words that are left too.
fn read_style(words: [Str]) -> (Paint, Brush, [Str]) {
  word = words.first() else ""
  paint = Paint.from_name(word) else fail not_one_of(word, "paint", Paint.all.map(it => it.name))
  match words[1..] {
    ["tint", ..] => (paint, :tint, words[2..])
    ["line", width, ..] => (paint, :line(read_length(width)), words[3..])
    ["tube", width, ..] => (paint, :tube(read_length(width)), words[3..])
    else => (paint, :fill, words[1..])
  }
}

fn read_outline(words: [Str]) -> PathData {
  match words {
    ["oval", x, y, across, down] =>
      oval(read_number(x), read_number(y), read_length(across), read_length(down))
    ["box", x, y, width, height] =>
      box(read_number(x), read_number(y), read_length(width), read_length(height))
    [] | ["oval" | "box", ..] => fail Mistake { message: outline_help }
    [first, ..] if starts_a_path(first) => read_path(words.join(" "))
    else => fail Mistake { message: "“{words[0]}” doesn't start a shape. {outline_help}" }
  }
}

const outline_help =
  "End a shape with “oval X Y RX RY”, “box X Y W H” or a path that starts with M or m."

fn oval(x: Int, y: Int, across: Int, down: Int) -> PathData {
  half = "a{across} {down} 0 1 0"
  PathData { text: "M{x - across} {y} {half} {2 * across} 0 {half} {-2 * across} 0Z" }
}

fn box(x: Int, y: Int, width: Int, height: Int) -> PathData {
  PathData { text: "M{x} {y} h{width} v{height} h{-width}Z" }
}

fn read_number(word: Str) -> Int { read_within(word, -999, 999) }

fn read_length(word: Str) -> Int { read_within(word, 1, 999) }

fn read_within(word: Str, low: Int, high: Int) -> Int {
  if word.to_int() is some(number) and low <= number <= high { return number }
  fail Mistake { message: "“{word}” should be a whole number from {low} to {high}." }
}
