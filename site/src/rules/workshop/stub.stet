// The place that Draw it readies in an item's text, for an alternate that the item lacks.
import ../problems/problem { Gap }
import ../reading/text_line { keyword_of, without_comment }

// An item's text, cut where the artist is to write.
pub data Stub { above: Text, below: Text }

// The reader skips all of these lines, so only the artist's own can count as drawn.
const prompt: List<Text> = [
  "  # Give each missing direction a shape, as in “front: dye oval 0 88 40 37”,",
  "  # or say that nothing shows from there, as in “back: nothing”.",
  "  ",
]

// This uses the alternate's own `layer` line if there is one. A line that's shared with other parts
// or versions won't do, since what's written there would draw them too.
pub fn with_stub(source: Str, gap: Gap) -> Stub {
  heading = "layer {gap.part.name} as {gap.alternate}"
  lines = source.lines()
  at = lines.find_where(line => without_comment(line).words().list().join(" ") == heading) else {
    // A new place goes last, since parts of one depth are drawn in the order that they're named.
    return Stub { above: "{source.trim_end()}\n{heading}\n{prompt.join("\n")}", below: "" }
  }

  rest = lines[at + 1..]
  end = rest.find_where(line => keyword_of(line) == "layer") else rest.size
  kept = rest[..end].filter(line => not prompt.has(line)) + rest[end..]
  Stub {
    above: "{lines[..=at].join("\n")}\n{prompt.join("\n")}",
    below: kept.map(line => "\n{line}").join(""),
  }
}
