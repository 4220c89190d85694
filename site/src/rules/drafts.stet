// Decides whether what an artist has typed may go into the wardrobe.
import ./problem { Gap }
import ./item { BadLine, Item }
import ./item_id { ItemId, are_different, id_from, id_line_text }
import ./item_text { before_comment, read_item }
import ./outfit { Tag }
import ./wardrobe { Wardrobe }

// `wardrobe` is what the wardrobe would become.
pub type Verdict = accepted(item: Item, wardrobe: Wardrobe) | refused(BadLine)

// `revising` is the item that's being changed, or none for a new one.
pub fn judge(source: Str, revising: Tag?, take wardrobe: Wardrobe) -> Verdict {
  claim if result is :accepted(item, now) {
    identical(Item { ..read_item(source), id: item.id }, item)
      and now.grew_from(old wardrobe)
      and now.holds(item)
      and now.differs_just_in(item.tag, old wardrobe)
  }

  // A new item needs a free tag that starts with X. A revised one keeps its tag and its slot, and
  // its text isn't that of a different item. Neither may have a broken path.
  claim if read_item(source) returns item {
    (result is :accepted(_, _))
      == (item.broken_path is none
        and if revising is some(kept) {
          item.tag == kept
            and ((old wardrobe).slot_of(kept) else item.slot) == item.slot
            and not (item.id_line is some(line)
              and line.id is some(theirs)
              and (old wardrobe).id_of(kept) is some(ours)
              and theirs != ours)
        } else {
          item.tag.starts_with("X") and not (old wardrobe).items.has(item.tag)
        })
  }

  // A copy is the item that it was copied from. Any other new item's id goes by its text alone.
  claim if result is :accepted(item, _) and revising is none {
    if item.id_line is some(line) { item.id == line.id } else { item.id == id_from(source) }
  }

  var item = read_item(source) catch bad { return :refused(bad) }
  if objection_to(item.tag, revising, wardrobe) is some(message) {
    return :refused(BadLine { number: line_of("item", source), message })
  }

  if item.id_line is some(line) and are_different(line.id, wardrobe.id_of(item.tag)) {
    message = "This is the text of a different item that's also tagged {item.tag}."
    return :refused(BadLine { number: line_of("id", source), message })
  }

  if item.broken_path is some(bad) { return :refused(bad) }
  item.id = id_for(item, wardrobe)
  wardrobe.put(item) catch fixed {
    message = "Share codes rely on this item's slot, so it has to stay {fixed.slot.name}."
    return :refused(BadLine { number: line_of("slot", source), message })
  }

  :accepted(item, wardrobe)
}

fn objection_to(tag: Tag, revising: Tag?, wardrobe: Wardrobe) -> Text? {
  // One item never takes over another's tag, and with it that item's place in old codes.
  claim if result is none { revising == tag or not wardrobe.items.has(tag) }

  if revising is some(kept) {
    if kept == tag { return none }
    return "Share codes rely on this item's tag, so it has to stay {kept}."
  }

  if wardrobe.items.get(tag) is some(holder) { return "{tag} is already the tag of {holder.name}." }
  if not tag.starts_with("X") {
    return "Start your tag with X, so that no built-in item can clash with it."
  }

  none
}

fn id_for(item: Item, wardrobe: Wardrobe) -> ItemId? {
  if wardrobe.items.has(item.tag) { return wardrobe.id_of(item.tag) }
  if item.id_line is some(line) { line.id } else { id_from(item.source) }
}

fn line_of(keyword: Str, source: Str) -> Size {
  (source.lines().find_last_where(line => line.trim().starts_with(keyword)) else 0) + 1
}

// What Edit shows. The id goes last, so that the artist's lines keep their numbers.
pub fn text_to_edit(item: Item) -> Text {
  if not item.tag.starts_with("X") { return item.source }
  lines = item.source.lines().filter(line => line.words().list() is not ["id", ..])
  "{lines.join("\n")}\n{id_line_text(item.tag, item.id)}"
}

pub fn starter_text(tag: Str) -> Text {
  """
    item {tag} Toadstool cap
    slot head
    dye crimson
    swap hair for flattened
    layer hat_back
      front: white oval 0 72 60 14
    layer hat
      all: dye M-62 72 C-60 0 60 0 62 72 Q0 64 -62 72Z
      all: white tint oval 0 36 11 8
      all: pair white tint oval -34 52 8 7
    """
}

// An item's text, cut where the artist is to write.
pub data Stub { above: Text, below: Text }

// The reader skips all of these lines, so only the artist's own can count as drawn.
const prompt: List<Text> = [
  "  # Give each missing direction a shape, as in “front: dye oval 0 88 40 37”,",
  "  # or say that nothing shows from there, as in “back: nothing”.",
  "  ",
]

// Readies a place in an item's text for the alternate that it lacks. A `layer` line that's shared
// with other parts or versions won't do, since what's written there would draw them too.
pub fn with_stub(source: Str, gap: Gap) -> Stub {
  heading = "layer {gap.part.name} as {gap.alternate}"
  lines = source.lines()
  at = lines.find_where(line => before_comment(line.words().list()).join(" ") == heading) else {
    // A new place goes last, since parts of one depth are drawn in the order that they're named.
    return Stub { above: "{source.trim_end()}\n{heading}\n{prompt.join("\n")}", below: "" }
  }

  rest = lines[at + 1..]
  end = rest.find_where(line => line.trim().starts_with("layer")) else rest.size
  kept = rest[..end].filter(line => not prompt.has(line)) + rest[end..]
  Stub {
    above: "{lines[..=at].join("\n")}\n{prompt.join("\n")}",
    below: kept.map(line => "\n{line}").join(""),
  }
}
