// Decides whether what an artist has typed may go into the wardrobe.
import ../item { BadLine, Item }
import ../item_id { ItemId, are_different, id_from }
import ../reading/item_text { read_item }
import ../reading/text_line { keyword_of }
import ../tag { Tag, artists_initial, is_artists_tag }
import ../wardrobe { Wardrobe }

// `wardrobe` is what the wardrobe would become.
pub type Verdict = accepted(item: Item, wardrobe: Wardrobe) | refused(BadLine)

// `revising` is the item that's being changed, or none for a new one.
pub fn judge(source: Str, revising: Tag?, take wardrobe: Wardrobe) -> Verdict {
  claim if result is :accepted(item, now) {
    identical(Item { ..read_item(source), id: item.id }, item)
      and now.grew_from(old wardrobe)
      and now.holds(item)
      and now.differs_just_in(item.tag, old wardrobe)
  }

  // A new item needs a free tag that starts with X. A revised one keeps its tag and its slot, and
  // its text isn't that of a different item. Neither may have a broken path.
  claim if read_item(source) returns item {
    (result is :accepted(_, _))
      == (item.broken_path is none
        and if revising is some(kept) {
          item.tag == kept
            and ((old wardrobe).slot_of(kept) else item.slot) == item.slot
            and not (item.id_line is some(line)
              and line.id is some(theirs)
              and (old wardrobe).id_of(kept) is some(ours)
              and theirs != ours)
        } else {
          item.tag.starts_with("X") and not (old wardrobe).items.has(item.tag)
        })
  }

  // A copy is the item that it was copied from. Any other new item's id goes by its text alone.
  claim if result is :accepted(item, _) and revising is none {
    if item.id_line is some(line) { item.id == line.id } else { item.id == id_from(source) }
  }

  var item = read_item(source) catch bad { return :refused(bad) }
  if objection_to(item.tag, revising, wardrobe) is some(message) {
    return :refused(BadLine { number: number_of_line("item", source), message })
  }

  if item.id_line is some(line) and are_different(line.id, wardrobe.id_of(item.tag)) {
    message = "This is the text of a different item that's also tagged {item.tag}."
    return :refused(BadLine { number: number_of_line("id", source), message })
  }

  if item.broken_path is some(bad) { return :refused(bad) }
  item.id = id_for(item, wardrobe)
  wardrobe.put(item) catch fixed {
    message = "Share codes rely on this item's slot, so it has to stay {fixed.slot.name}."
    return :refused(BadLine { number: number_of_line("slot", source), message })
  }

  :accepted(item, wardrobe)
}

fn objection_to(tag: Tag, revising: Tag?, wardrobe: Wardrobe) -> Text? {
  // One item never takes over another's tag, and with it that item's place in old codes.
  claim if result is none { revising == tag or not wardrobe.items.has(tag) }

  if revising is some(kept) {
    if kept == tag { return none }
    return "Share codes rely on this item's tag, so it has to stay {kept}."
  }

  if wardrobe.items.get(tag) is some(holder) { return "{tag} is already the tag of {holder.name}." }
  if not is_artists_tag(tag) {
    return "Start your tag with {artists_initial}, so that no built-in item can clash with it."
  }

  none
}

fn id_for(item: Item, wardrobe: Wardrobe) -> ItemId? {
  if wardrobe.items.has(item.tag) { return wardrobe.id_of(item.tag) }
  if item.id_line is some(line) { line.id } else { id_from(item.source) }
}

fn number_of_line(keyword: Str, source: Str) -> Size {
  (source.lines().find_last_where(line => keyword_of(line) == keyword) else 0) + 1
}
