// Decides whether what an artist has typed may go into the wardrobe.
import ./findings { Gap }
import ./item { Item }
import ./item_text { BadLine, read_item }
import ./outfit { Tag }
import ./rig { Facing }
import ./wardrobe { Wardrobe }

// `wardrobe` is what the wardrobe would become.
pub type Verdict = accepted(item: Item, wardrobe: Wardrobe) | refused(BadLine)

// `revising` is the item that's being changed, or none for a new one.
pub fn judge(source: Str, revising: Tag?, take wardrobe: Wardrobe) -> Verdict {
  item = read_item(source) catch bad { return :refused(bad) }
  if objection_to(item.tag, revising, wardrobe) is some(message) {
    return :refused(BadLine { number: line_of("item", source), message })
  }

  wardrobe.put(item) catch fixed {
    message = "Share codes rely on this item's slot, so it has to stay {fixed.slot.name}."
    return :refused(BadLine { number: line_of("slot", source), message })
  }

  :accepted(item, wardrobe)
}

fn objection_to(tag: Tag, revising: Tag?, wardrobe: Wardrobe) -> Text? {
  // One item never takes over another's tag, and with it that item's place in old codes.
  claim if result is none { revising == tag or not wardrobe.items.has(tag) }

  if revising is some(kept) {
    if kept == tag { return none }
    return "Share codes rely on this item's tag, so it has to stay {kept}."
  }

  if wardrobe.items.get(tag) is some(holder) { return "{tag} is already the tag of {holder.name}." }
  if not tag.starts_with("X") {
    return "Start your tag with X, so that no built-in item can clash with it."
  }

  none
}

fn line_of(keyword: Str, source: Str) -> Size {
  (source.lines().find_last_where(line => line.trim().starts_with(keyword)) else 0) + 1
}

pub fn starter_text(tag: Str) -> Text {
  """
    item {tag} Toadstool cap
    slot head
    dye crimson
    swap hair for flattened
    layer hat_back
      front: white oval 0 72 60 14
    layer hat
      all: dye M-62 72 C-60 0 60 0 62 72 Q0 64 -62 72Z
      all: white tint oval 0 36 11 8
      all: pair white tint oval -34 52 8 7
    """
}

// Returns an item's text with an empty drawing of the alternate that it lacks. That goes above the
// other layers, where it can be seen without scrolling.
pub fn with_stub(source: Str, gap: Gap, facings: [Facing]) -> Text {
  stub = """
    layer {gap.part.name} as {gap.request.alternate}
      # Replace “nothing” with a shape, unless nothing should show.
      {facings.map(facing => facing.name).join(" ")}: nothing
    """
  lines = source.lines()
  at = lines.find_where(line => line.trim().starts_with("layer")) else lines.size
  "{lines[..at].join("\n")}\n\n{stub}\n\n{lines[at..].join("\n")}"
}
