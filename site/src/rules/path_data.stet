// Checks SVG path data. A browser gives up on a path at its first mistake, and says nothing.
import ./shape_text { Mistake }

const argument_characters = ascii_set("0123456789+-.eE, ")
const digits = ascii_set("0123456789")
const exponent_marks = ascii_set("eE")
const spaces = ascii_set(" ")

// How many numbers each command takes at a time.
table arity(command: u8) -> Size {
  'H' or 'V'        => 1
  'M' or 'L' or 'T' => 2
  'S' or 'Q'        => 4
  'C'               => 6
  'A'               => 7
  else              => 0
}

// `path` is a Shape's, so it starts with M or m, and its only letters are commands and exponents.
pub fn check_path(path: Str) {
  // Paths without these were accepted with numbers of any size, and have to stay so.
  is_size_checked = path.starts_with("m") or path.bytes.any(c => c is '+' | 'e' | 'E')
  var at: Size = 0, draws = false
  while at < path.size {
    end = path.bytes.skip(at + 1, argument_characters)
    segment = path[at..end].trim()
    command = segment.upper_ascii()[0]
    (count, wanted) =
      (count_numbers(segment, is_arc: command == 'A', is_size_checked), arity(command))
    if wanted == 0 and count > 0 { fail mistake_in(segment, "should have no numbers") }
    if wanted > 0 and (count == 0 or count % wanted != 0) {
      fail mistake_in(
        segment,
        "has {count.with_noun("number", "numbers")}, but {segment[..1]} takes {wanted} at a time",
      )
    }

    // The points after an M's first are joined by lines.
    if command != 'M' or count > wanted { draws = true }
    at = end
  }

  if not draws {
    fail Mistake { message: "This path only moves the pen, so it draws nothing." }
  }
}

// `segment` is a command's letter and its numbers.
fn count_numbers(segment: Str, is_arc: Bool, is_size_checked: Bool) -> Size {
  var at: Size = 1, count: Size = 0
  while at < segment.size {
    at = segment.bytes.skip(at, spaces)
    if count > 0 and segment[at] == ',' { at = segment.bytes.skip(at + 1, spaces) }
    if at == segment.size or segment[at] == ',' { fail mistake_in(segment, "has a stray comma") }

    // An arc's two flags are one digit each, and need nothing after them.
    if is_arc and count % 7 is 3 | 4 {
      if segment[at] is not '0' | '1' { fail mistake_in(segment, "has a flag that isn't 0 or 1") }
      at += 1
    } else {
      number = segment[at..end_of_number(segment, at)]
      if misspelling_in(number) is some(fault) { fail mistake_in(segment, fault) }
      if is_size_checked and not fits_a_browser(number) {
        fail mistake_in(segment, "has “{number}”, which is too much for a browser to read")
      }

      at += number.size
    }

    count += 1
  }

  count
}

// A number can follow another with no space, as in “20-.5.5”. Any of its parts may be missing here.
fn end_of_number(text: [u8], start: Size) -> Size {
  var end = end_of_integer(text, start)
  if text.get(end) == '.' { end = text.skip(end + 1, digits) }
  if text.get(end) is some('e' | 'E') { end_of_integer(text, end + 1) } else { end }
}

fn end_of_integer(text: [u8], start: Size) -> Size {
  text.skip(if text.get(start) is some('+' | '-') { start + 1 } else { start }, digits)
}

fn misspelling_in(number: Str) -> Text? {
  match number.cut_in(exponent_marks).0.bytes.last() {
    none => "has “{number}”, which isn't a number"
    some('+') => "has a “+” with no digit after it"
    some('-' | '.') => "has a “-” or a “.” with no digit after it"
    else => if number[number.size - 1].is_digit() {
      none
    } else {
      "has “{number}”, which has no digit in its exponent"
    }
  }
}

// Chromium reads a number into 32 bits a part at a time, and gives up if any step overflows.
fn fits_a_browser(number: Str) -> Bool {
  (mantissa, exponent) = number.cut_in(exponent_marks)
  whole = mantissa.cut('.').0
  whole_digits = whole.bytes.count(c => c.is_digit())
  fits_32_bits(number)
    and (whole_digits == 0 or (whole_digits <= 39 and fits_32_bits(whole)))
    and (exponent else "0").to_float() is some(power)
    and power <= 38.0
}

fn fits_32_bits(number: Str) -> Bool {
  number.to_float() is some(value) and value.abs() <= 3.40282e38
}

fn mistake_in(segment: Str, fault: Str) -> Mistake {
  Mistake { message: "In this path, “{segment}” {fault}." }
}
