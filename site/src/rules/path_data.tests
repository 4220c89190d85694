import random
import ./drafts { judge }
import ./item_text { read_item }
import ./wardrobe { Wardrobe }

fn cap_with(shape: Str) -> Text { "item XBAD Cap\nslot head\nlayer hat\nall: dye {shape}" }

fn complaint(source: Str) -> Text {
  :refused(bad) = judge(source, none, Wardrobe()) else return "none"
  "{bad.number}: {bad.message}"
}

// This is SVG's grammar, with n for a number and f for a flag.
table Verb   | letter: Str | takes: Str {
  move       | "M"         | "nn"
  line       | "L"         | "nn"
  across     | "H"         | "n"
  down       | "V"         | "n"
  cubic      | "C"         | "nnnnnn"
  next_cubic | "S"         | "nnnn"
  bend       | "Q"         | "nnnn"
  next_bend  | "T"         | "nn"
  arc        | "A"         | "nnnffnn"
  close      | "Z"         | ""
}

const spellings = ["0", "72", "007", "-3", "1.5", ".5", "-.25", "-0.0"]
const separators = [" ", ",", " , ", ", ", ""]

data Segment { verb: Verb, is_relative: Bool, is_repeated: Bool }
type Segments = List<Segment> where it.size <= 5

type Slip =
  | lost_number
  | extra_number
  | bad_number
  | bad_flag
  | first_comma
  | last_comma
  | two_commas

// Returns a segment's numbers and flags, each with what parts it from the one before.
fn arguments(segment: Segment, edit dice: random.Rng) -> List<Text> {
  var written = List<Text>(), last = "", is_after_flag = false
  for kind in segment.verb.takes.repeat(if segment.is_repeated { 2 } else { 1 }).bytes {
    word: Text = if kind == 'f' { "{dice.below(2)}" } else { spellings[dice.below(spellings.size)] }
    var separator: Text = separators[dice.below(separators.size)]
    can_touch = is_after_flag or word.starts_with("-") or (word.starts_with(".") and last.has('.'))
    if separator == "" and not can_touch { separator = " " }
    written.push(
      if written.is_empty() { "{separator.replace(",", "")}{word}" } else { separator + word }
    )
    (last, is_after_flag) = (word, kind == 'f')
  }

  written
}

// Returns false if this slip would do such a segment no harm.
fn spoil(edit written: List<Text>, verb: Verb, slip: Slip) -> Bool {
  match slip {
    :lost_number if verb.takes.size > 1 or written.size == 1 => _ = written.pop()
    :extra_number if verb.takes.size != 1 => written.push(" 1")
    :bad_number if written.size > 0 =>
      written[written.size - 1] = " {each("-", ".", "--1", "-.", "1.")}"
    :bad_flag if verb == :arc => written[each(3, 4)] = " {each("2", "-1", ".1")} "
    :first_comma => written.insert(0, ",")
    :last_comma => written.push(",")
    :two_commas if written.size > 1 => written.insert(1, ", ,")
    else => return false
  }

  true
}

test "the workshop accepts just the paths that are well-formed and draw" (
  rest: Segments,
  starts_with_a_line: Bool,
  slip: Slip?,
  seed: u64,
) {
  segments = [Segment { verb: :move, is_relative: false, is_repeated: starts_with_a_line }] + rest
  var dice = random.new(seed), path = "", is_spoiled = false
  spoiled_at = dice.below(segments.size)
  for at, segment in segments {
    var written = arguments(segment, edit dice)
    if at == spoiled_at and slip is some(kind) {
      is_spoiled = spoil(edit written, segment.verb, kind)
    }

    path += if segment.is_relative {
      segment.verb.letter.lower_ascii()
    } else {
      segment.verb.letter
    }

    path += written.join("") + " ".repeat(dice.below(2))
  }

  draws = segments.any(segment => segment.verb != :move or segment.is_repeated)
  said = complaint(cap_with(path))
  if draws and not is_spoiled { expect said == "none" } else { expect said.starts_with("4: ") }

  // Any of them may have been saved, so each still reads.
  expect read_item(cap_with(path)).layers[0].plain.views[:front][0].path
    == path.words().list().join(" ")
}
