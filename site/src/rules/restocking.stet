// The items that were added or revised in this browser. They're kept as their texts, by tag, and
// the wardrobe is made afresh from those after each change.
import ./drafts { judge }
import ./item { Item }
import ./item_text { read_item }
import ./outfit { Tag }
import ./wardrobe { Wardrobe }

pub data Restocked { wardrobe: Wardrobe, unreadable_tags: List<Text> }

// `seen` is what the artist knows to be saved under the item's tag. Returns false if that's no
// longer so, as after a save in another tab.
pub fn keep(edit sources: Map<Text, Text>, item: Item, seen: Text?) -> Bool {
  claim result == ((old sources).get(item.tag) == seen)
  claim if result { sources.get(item.tag) == item.source } else { identical(sources, old sources) }

  // No text is lost unless the artist has seen it.
  claim every tag, text in old sources { sources.get(tag) == text or seen == text }

  if sources.get(item.tag) != seen { return false }
  sources[item.tag] = copy item.source
  true
}

// Returns none unless the text reads as an item with this tag.
fn read_saved(tag: Str, source: Str) -> Item? {
  item = read_item(source) catch _ { return none }
  if item.tag == tag { item } else { none }
}

// A saved item takes the place of a built-in one with its tag, unless it would change the slot.
spec fn is_restocked(tag: Tag, source: Str, now: Wardrobe, stock: Wardrobe) -> Bool {
  if read_saved(tag, source) is some(item) and (stock.slot_of(tag) else item.slot) == item.slot {
    now.holds(item)
  } else {
    identical(now.items.get(tag), stock.items.get(tag))
  }
}

pub fn restock(stock: Wardrobe, sources: Map<Text, Text>) -> Restocked {
  claim result.wardrobe.grew_from(stock)
  claim every tag: Tag {
    if sources.get(tag) is some(source) {
      is_restocked(tag, source, result.wardrobe, stock)
    } else {
      identical(result.wardrobe.items.get(tag), stock.items.get(tag))
    }
  }

  var wardrobe = stock, unreadable_tags = List<Text>()
  for saved_tag, text in sources {
    invariant wardrobe.grew_from(stock)
    invariant every tag: Tag {
      if sources.get(tag) is some(source) and not _rest.has(tag) {
        is_restocked(tag, source, wardrobe, stock)
      } else {
        identical(wardrobe.items.get(tag), stock.items.get(tag))
      }
    }

    item = read_saved(saved_tag, text) else {
      unreadable_tags.push(saved_tag)
      continue
    }

    wardrobe.put(item) catch _ { unreadable_tags.push(saved_tag) }
  }

  Restocked { wardrobe, unreadable_tags }
}

// Saving what the workshop accepts adds or revises that item, and leaves every other as it was.
pub proof fn saving_grows_the_wardrobe(
  stock: Wardrobe,
  sources: Map<Text, Text>,
  text: Str,
  revising: Tag?,
) {
  claim if restock(stock, sources) returns before
      and judge(text, revising, before.wardrobe) returns :accepted(item, _)
      and after_saving(item, stock, sources) returns now {
    now.grew_from(before.wardrobe)
      and now.holds(item)
      and now.differs_just_in(item.tag, before.wardrobe)
  }
}

fn after_saving(item: Item, stock: Wardrobe, take sources: Map<Text, Text>) -> Wardrobe {
  seen = copy sources.get(item.tag)
  _ = keep(edit sources, item, seen)
  restock(stock, sources).wardrobe
}
