// Reads SVG path data. A browser gives up on a path at its first mistake, and says nothing.
import ./mistake { Mistake }

// How many numbers each command takes at a time.
table arity(command: u8) -> Size? {
  'Z' or 'z'                             => 0
  'H' or 'h' or 'V' or 'v'               => 1
  'M' or 'm' or 'L' or 'l' or 'T' or 't' => 2
  'S' or 's' or 'Q' or 'q'               => 4
  'C' or 'c'                             => 6
  'A' or 'a'                             => 7
  else                                   => none
}

const argument_characters = ascii_set("0123456789+-.eE, ")
const path_characters = ascii_set_where(c => arity(c) is not none or argument_characters.has(c))
const digits = ascii_set("0123456789")
const exponent_marks = ascii_set("eE")
const spaces = ascii_set(" ")

// A word such as “moss” wasn't meant as a path.
pub fn starts_a_path(word: Str) -> Bool {
  word.starts_with("M") or (word.starts_with("m") and word.bytes.get(1) is not some('a'..='z'))
}

// `flaw` says why the path is broken, if it is.
pub data PathData { text: Text, flaw: Mistake? = none }

// This fails only for a character that no path has. Any other mistake is just a flaw, since items
// have been saved with broken paths, and those have to stay readable.
pub fn read_path(take text: Text) -> PathData {
  require starts_a_path(text)

  stray = text[text.bytes.skip(0, path_characters)..].first_chars(1)
  if not stray.is_empty() { fail mistake_in(stray, "isn't a command or a number") }
  check_segments(text) catch flaw { return PathData { text, flaw } }
  PathData { text }
}

fn check_segments(path: Str) {
  is_size_checked = has_newer_forms(path)
  var at: Size = 0, draws = false
  while at < path.size {
    end = path.bytes.skip(at + 1, argument_characters)
    text = path[at..end].trim()
    var segment = SegmentReader { text }
    while segment.next_number() is some(number) {
      if is_size_checked and not fits_a_browser(number) {
        fail mistake_in(text, "has “{number}”, which is too much for a browser to read")
      }
    }

    segment.check_count()
    if segment.draws() { draws = true }
    at = end
  }

  if not draws {
    fail Mistake { message: "This path only moves the pen, so it draws nothing." }
  }
}

// Paths without these were accepted with numbers of any size, and have to stay so.
fn has_newer_forms(path: Str) -> Bool {
  path.starts_with("m") or path.bytes.any(c => c is '+' | 'e' | 'E')
}

// A command's letter and its numbers. `count` of those have been read, and they end at `at`.
data SegmentReader { text: Str, at: Size = 1, count: Size = 0 }

fn SegmentReader.next_number(edit self) -> Str? {
  if @at == @text.size { return none }
  var start = @text.bytes.skip(@at, spaces)
  if @count > 0 and @text[start] == ',' { start = @text.bytes.skip(start + 1, spaces) }
  if start == @text.size or @text[start] == ',' { fail mistake_in(@text, "has a stray comma") }

  // An arc's two flags are one digit each, and need nothing after them.
  if @text[0] is 'A' | 'a' and @count % 7 is 3 | 4 {
    if @text[start] is not '0' | '1' { fail mistake_in(@text, "has a flag that isn't 0 or 1") }
    @at = start + 1
  } else {
    @at = end_of_number(@text, start)
    if misspelling_in(@text[start..@at]) is some(fault) { fail mistake_in(@text, fault) }
  }

  @count += 1
  @text[start..@at]
}

fn SegmentReader.check_count(self) {
  wanted = arity(@text[0]) else panic("a segment starts with a command")
  if wanted == 0 and @count > 0 { fail mistake_in(@text, "should have no numbers") }
  if wanted > 0 and (@count == 0 or @count % wanted != 0) {
    found = @count.with_noun("number", "numbers")
    fail mistake_in(@text, "has {found}, but {@text[..1]} takes {wanted} at a time")
  }
}

// The points after an M's first are joined by lines.
fn SegmentReader.draws(self) -> Bool { @text[0] is not 'M' | 'm' or @count > 2 }

// A number can follow another with no space, as in “20-.5.5”. Any of its parts may be missing here.
fn end_of_number(text: [u8], start: Size) -> Size {
  var end = end_of_integer(text, start)
  if text.get(end) == '.' { end = text.skip(end + 1, digits) }
  if text.get(end) is some('e' | 'E') { end_of_integer(text, end + 1) } else { end }
}

fn end_of_integer(text: [u8], start: Size) -> Size {
  text.skip(if text.get(start) is some('+' | '-') { start + 1 } else { start }, digits)
}

fn misspelling_in(number: Str) -> Text? {
  match number.cut_in(exponent_marks).0.bytes.last() {
    none => "has “{number}”, which isn't a number"
    some('+') => "has a “+” with no digit after it"
    some('-' | '.') => "has a “-” or a “.” with no digit after it"
    else => if number[number.size - 1].is_digit() {
      none
    } else {
      "has “{number}”, which has no digit in its exponent"
    }
  }
}

// Chromium reads a number into 32 bits a part at a time, and gives up if any step overflows.
fn fits_a_browser(number: Str) -> Bool {
  (mantissa, exponent) = number.cut_in(exponent_marks)
  whole = mantissa.cut('.').0
  whole_digits = whole.bytes.count(c => c.is_digit())
  fits_32_bits(number)
    and (whole_digits == 0 or (whole_digits <= 39 and fits_32_bits(whole)))
    and (exponent else "0").to_float() is some(power)
    and power <= 38.0
}

fn fits_32_bits(number: Str) -> Bool {
  number.to_float() is some(value) and value.abs() <= 3.40282e38
}

fn mistake_in(piece: Str, fault: Str) -> Mistake {
  Mistake { message: "In this path, “{piece}” {fault}." }
}
