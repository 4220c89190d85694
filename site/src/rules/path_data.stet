// Checks SVG path data. A browser gives up on a path at its first mistake, and says nothing.
import ./shape_text { Mistake }

const argument_characters = ascii_set("0123456789-., ")
const digits = ascii_set("0123456789")
const spaces = ascii_set(" ")

// How many numbers each command takes at a time.
table arity(command: u8) -> Size {
  'H' or 'V'        => 1
  'M' or 'L' or 'T' => 2
  'S' or 'Q'        => 4
  'C'               => 6
  'A'               => 7
  else              => 0
}

// `path` is a Shape's, so it starts with M, and its only letters are commands.
pub fn check_path(path: Str) {
  var at: Size = 0, draws = false
  while at < path.size {
    end = path.bytes.skip(at + 1, argument_characters)
    segment = path[at..end].trim()
    command = segment.upper_ascii()[0]
    (count, wanted) = (count_numbers(segment, is_arc: command == 'A'), arity(command))
    if wanted == 0 and count > 0 { fail mistake_in(segment, "should have no numbers") }
    if wanted > 0 and (count == 0 or count % wanted != 0) {
      fail mistake_in(
        segment,
        "has {count.with_noun("number", "numbers")}, but {segment[..1]} takes {wanted} at a time",
      )
    }

    // The points after an M's first are joined by lines.
    if command != 'M' or count > wanted { draws = true }
    at = end
  }

  if not draws {
    fail Mistake { message: "This path only moves the pen, so it draws nothing." }
  }
}

// `segment` is a command's letter and its numbers.
fn count_numbers(segment: Str, is_arc: Bool) -> Size {
  var at: Size = 1, count: Size = 0
  while at < segment.size {
    at = segment.bytes.skip(at, spaces)
    if count > 0 and segment[at] == ',' { at = segment.bytes.skip(at + 1, spaces) }
    if at == segment.size or segment[at] == ',' { fail mistake_in(segment, "has a stray comma") }

    // An arc's two flags are one digit each, and need nothing after them.
    if is_arc and count % 7 is 3 | 4 {
      if segment[at] is not '0' | '1' { fail mistake_in(segment, "has a flag that isn't 0 or 1") }
      at += 1
    } else {
      at = end_of_number(segment, at)
        else fail mistake_in(segment, "has a “-” or a “.” with no digit after it")
    }

    count += 1
  }

  count
}

// A number can follow another with no space, as in “20-.5.5”.
fn end_of_number(text: [u8], start: Size) -> Size? {
  var end = text.skip(if text[start] == '-' { start + 1 } else { start }, digits)
  if text.get(end) == '.' { end = text.skip(end + 1, digits) }
  if text[end - 1].is_digit() { end } else { none }
}

fn mistake_in(segment: Str, fault: Str) -> Mistake {
  Mistake { message: "In this path, “{segment}” {fault}." }
}
