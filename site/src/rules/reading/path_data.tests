import random
import ../wardrobe { Wardrobe }
import ../workshop/drafts { judge }
import ./item_text { read_item }

fn cap_with(shape: Str) -> Text { "item XBAD Cap\nslot head\nlayer hat\nall: dye {shape}" }

fn complaint(source: Str) -> Text {
  :refused(bad) = judge(source, none, Wardrobe()) else return "none"
  "{bad.number}: {bad.message}"
}

test "a broken path is refused, with what's wrong" {
  cases = [
    ("M0 Q", "In this path, “M0” has 1 number, but M takes 2 at a time."),
    ("Mzzz,,--", "In this path, “M” has 0 numbers, but M takes 2 at a time."),
    ("M0 60", "This path only moves the pen, so it draws nothing."),
    ("M0 60 m5 5", "This path only moves the pen, so it draws nothing."),
    ("M0 60 L10 70 20", "In this path, “L10 70 20” has 3 numbers, but L takes 2 at a time."),
    ("M0 60 h9z 5", "In this path, “z 5” should have no numbers."),
    ("M0 60, h9", "In this path, “M0 60,” has a stray comma."),
    ("M0 60 h9.", "In this path, “h9.” has a “-” or a “.” with no digit after it."),
    ("M0 60 a9 9 0 2 0 5 5", "In this path, “a9 9 0 2 0 5 5” has a flag that isn't 0 or 1."),
  ]
  for (path, message) in cases { expect complaint(cap_with(path)) == "4: {message}" }
}

test "a path may be written as tightly as SVG allows" {
  path = each("M0 60 20 60 10 40z", "M-10,60l20-.5.5-20z", "M-10 60a10 10 0 1020 0")
  expect complaint(cap_with(path)) == "none"
}

test "a path may have exponents and plus signs, and start with a small m" {
  path = each(
    "M0 60 L1e1 70 L-20 70Z",
    "M0 60 L+10 70 L-20 70Z",
    "M0 60 L100E-1 7e+1 L-20 70Z",
    "m0 60 10 10 -30 0z",
    "M0 60 L1e-3 70 L-20 70Z",
    "M0 60 L3.5E-4 70 L-20 70Z",
  )
  expect complaint(cap_with(path)) == "none"
}

test "a path that a browser can't read is refused, and the piece that's wrong is quoted" {
  cases = [
    ("M0 60 L1e 70 L-20 70Z", "“L1e 70” has “1e”, which has no digit in its exponent."),
    (
      "M0 60 L1e999 70 L-20 70Z",
      "“L1e999 70” has “1e999”, which is too much for a browser to read.",
    ),
    ("M0 60 L+ 70 L-20 70Z", "“L+ 70” has a “+” with no digit after it."),
    ("M0 60 L10 70 X-20 70Z", "“X” isn't a command or a number."),
    ("M0 60 L−10 70", "“−” isn't a command or a number."),
    ("M0 60 L10 e1", "“L10 e1” has “e1”, which isn't a number."),
  ]
  for (path, message) in cases {
    expect complaint(cap_with(path)) == "4: In this path, {message}"
  }

  expect complaint(cap_with("m0 60")) == "4: This path only moves the pen, so it draws nothing."
}

test "the first broken path is named, whatever its brush and even in an alternate" {
  brush = each("dye", "pair dye tint", "ink line 2", "dye tube 9")
  source = "{cap_with("oval 0 9 9 9")}\nlayer hat as low\n\nback: {brush} M0 60 L\nall: dye M0"
  expect complaint(source).starts_with("7: In this path, “L” has 0 numbers")
}

test "a path is refused or accepted, whatever is typed, and never panics" (keys: List<u8>) {
  characters = "MAaHz01-., +eE9X"
  var path = "M"
  for key in keys { path.push(characters[Int(key) % characters.size]) }
  said = complaint(cap_with(path))
  expect said == "none" or said.starts_with("4: ")
}

// This is SVG's grammar, with n for a number and f for a flag.
table Verb   | letter: Str | takes: Str {
  move       | "M"         | "nn"
  line       | "L"         | "nn"
  across     | "H"         | "n"
  down       | "V"         | "n"
  cubic      | "C"         | "nnnnnn"
  next_cubic | "S"         | "nnnn"
  bend       | "Q"         | "nnnn"
  next_bend  | "T"         | "nn"
  arc        | "A"         | "nnnffnn"
  close      | "Z"         | ""
}

// A number is one of each of these.
const signs = ["", "-", "+"]
const magnitudes = ["0", "72", "007", "1.5", ".5", "0.0"]
const exponents = ["", "", "", "e1", "E+2", "e-3", "E036", "e-999"]

const separators = [" ", ",", " , ", ", ", ""]

data Segment { verb: Verb, is_relative: Bool, is_repeated: Bool }
type Segments = List<Segment> where it.size <= 5

type Slip =
  | lost_number
  | extra_number
  | bad_number
  | bad_flag
  | first_comma
  | last_comma
  | two_commas

fn any_number(edit dice: random.Rng) -> Text {
  var number = ""
  for pieces in [signs[..], magnitudes[..], exponents[..]] {
    number += pieces[dice.below(pieces.size)]
  }

  number
}

// Returns a segment's numbers and flags, each with what parts it from the one before.
fn arguments(segment: Segment, edit dice: random.Rng) -> List<Text> {
  var written = List<Text>(), last = "", is_after_flag = false
  for kind in segment.verb.takes.repeat(if segment.is_repeated { 2 } else { 1 }).bytes {
    word: Text = if kind == 'f' { "{dice.below(2)}" } else { any_number(edit dice) }
    var separator: Text = separators[dice.below(separators.size)]
    can_touch = is_after_flag or word[0] is '-' | '+' or (word.starts_with(".") and last.has('.'))
    if separator == "" and not can_touch { separator = " " }
    written.push(
      if written.is_empty() { "{separator.replace(",", "")}{word}" } else { separator + word }
    )
    (last, is_after_flag) = (word, kind == 'f')
  }

  written
}

// Returns false if this slip would do such a segment no harm.
fn spoil(edit written: List<Text>, verb: Verb, slip: Slip) -> Bool {
  match slip {
    :lost_number if verb.takes.size > 1 or written.size == 1 => _ = written.pop()
    :extra_number if verb.takes.size != 1 => written.push(" 1")
    :bad_number if written.size > 0 => written[written.size - 1] =
      " {each("-", ".", "--1", "-.", "1.", "+", "+-1", "1e", "1.e1", "4e38")}"
    :bad_flag if verb == :arc => written[each(3, 4)] = " {each("2", "-1", "+1", ".1")} "
    :first_comma => written.insert(0, ",")
    :last_comma => written.push(",")
    :two_commas if written.size > 1 => written.insert(1, ", ,")
    else => return false
  }

  true
}

test "the workshop accepts just the paths that are well-formed and draw" (
  rest: Segments,
  starts_with_a_line: Bool,
  starts_small: Bool,
  slip: Slip?,
  seed: u64,
) {
  segments =
    [Segment { verb: :move, is_relative: starts_small, is_repeated: starts_with_a_line }] + rest
  var dice = random.new(seed), path = "", is_spoiled = false, spoiled = ""
  spoiled_at = dice.below(segments.size)
  for at, segment in segments {
    var written = arguments(segment, edit dice)
    if at == spoiled_at and slip is some(kind) {
      is_spoiled = spoil(edit written, segment.verb, kind)
    }

    letter: Text = if segment.is_relative {
      segment.verb.letter.lower_ascii()
    } else {
      segment.verb.letter
    }

    if at == spoiled_at { spoiled = letter + written.join("") }
    path += letter + written.join("") + " ".repeat(dice.below(2))
  }

  draws = segments.any(segment => segment.verb != :move or segment.is_repeated)
  said = complaint(cap_with(path))
  if draws and not is_spoiled { expect said == "none" } else { expect said.starts_with("4: ") }
  if is_spoiled {
    (_, some(rest_of_it)) = said.cut_text("“") else panic("nothing is quoted")
    expect spoiled.words().list().join(" ") == rest_of_it.cut_text("”").0
  }

  // Any of them may have been saved, so each still reads.
  expect read_item(cap_with(path)).layers[0].plain.views[:front][0].path
    == path.words().list().join(" ")
}

// These are Chromium's limits. It reads each number into 32 bits, a part at a time.
test "a number is refused if a browser can't hold it, or a part of it" {
  (zeros, readable) = ("0".repeat(38), "M0 60 h1e1 v")
  for number in ["3.4e38", "-3e38", "1e-999", "3{zeros}", "{zeros}1", "0.{zeros}{zeros}1"] {
    expect complaint(cap_with(readable + number)) == "none"
  }

  for number in ["3.5e38", "-4e38", "0e39", ".001e40", "4{zeros}", "4{zeros}e-9", "0{zeros}1"] {
    expect complaint(cap_with(readable + number)).contains("has “{number}”, which is too much")
  }
}

test "a path that was accepted before there were exponents still is, however long its numbers" {
  expect complaint(cap_with("M0 60 h9 v{"9".repeat(each(39, 400))}")) == "none"
}
