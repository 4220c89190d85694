// The items that were added or revised in this browser. They're kept as their texts and ids, by
// tag, and the wardrobe is made afresh from those after each change.
import json { Json }
import ../item { Item }
import ../item_id { ItemId }
import ../reading/item_text { read_item }
import ../tag { Tag }
import ../wardrobe { Wardrobe }
import ./drafts { judge }

pub data SavedItems { sources: Map<Text, Text> = Map(), ids: Map<Text, ItemId> = Map() }
pub SavedItems is Json

pub data Restocked { wardrobe: Wardrobe, unreadable_tags: List<Text> }

// These items, and those of `older` that have other tags. A text never gets another text's id.
pub fn SavedItems.over(self, older: SavedItems) -> SavedItems {
  claim every tag: Text {
    result.agrees_on(tag, if @sources.has(tag) { self } else { older })
  }

  var all = older
  for tag, source in @sources {
    invariant every it: Text {
      all.agrees_on(it, if @sources.has(it) and not _rest.has(it) { self } else { older })
    }

    all.set(tag, source, @ids.get(tag))
  }

  all
}

spec fn SavedItems.agrees_on(self, tag: Text, other: SavedItems) -> Bool {
  @sources.get(tag) == other.sources.get(tag) and @ids.get(tag) == other.ids.get(tag)
}

fn SavedItems.set(edit self, tag: Str, source: Str, id: ItemId?) {
  @sources[tag] = source
  match id {
    some(given) => @ids[tag] = copy given
    none => _ = @ids.swap_remove(tag)
  }
}

// `saved` lies over `older`. `seen` is what the artist knows to be saved under the item's tag.
// Returns false if that's no longer so, as after a save in another tab.
pub fn keep(edit saved: SavedItems, older: SavedItems, item: Item, seen: Text?) -> Bool {
  claim result == ((old saved).over(older).sources.get(item.tag) == seen)
  claim if result {
    saved.sources.get(item.tag) == item.source and saved.ids.get(item.tag) == item.id
  } else {
    identical(saved, old saved)
  }

  claim every tag: Text { tag == item.tag or saved.agrees_on(tag, old saved) }

  // No text is lost unless the artist has seen it.
  claim every tag, text in (old saved).over(older).sources {
    saved.over(older).sources.get(tag) == text or seen == text
  }

  if saved.over(older).sources.get(item.tag) != seen { return false }
  saved.set(item.tag, item.source, item.id)
  true
}

// Undoes a `keep` that had the same `older` and `seen`. Where there's a text to put back, the id
// can stay, since a revision doesn't change it and a text that can't be read has no use for it.
pub fn take_back(edit saved: SavedItems, older: SavedItems, tag: Tag, seen: Text?) {
  claim saved.over(older).sources.get(tag)
    == if seen is none { older.sources.get(tag) } else { seen }
  claim every other: Text { other == tag or saved.agrees_on(other, old saved) }

  if seen is some(text) and older.sources.get(tag) != text {
    saved.sources[tag] = copy text
  } else {
    _ = saved.sources.swap_remove(tag)
    _ = saved.ids.swap_remove(tag)
  }
}

// Returns none unless the text reads as an item with this tag.
fn read_saved(tag: Str, source: Str) -> Item? {
  item = read_item(source) catch _ { return none }
  if item.tag == tag { item } else { none }
}

// A saved item takes the place of a built-in one with its tag, unless it would change the slot.
spec fn is_restocked(tag: Tag, saved: SavedItems, now: Wardrobe, stock: Wardrobe) -> Bool {
  if saved.sources.get(tag) is some(source)
      and read_saved(tag, source) is some(item)
      and (stock.slot_of(tag) else item.slot) == item.slot {
    now.holds(Item {
      ..item,
      id: if stock.items.has(tag) { stock.id_of(tag) } else { saved.ids.get(tag) },
    })
  } else {
    identical(now.items.get(tag), stock.items.get(tag))
  }
}

pub fn restock(stock: Wardrobe, saved: SavedItems) -> Restocked {
  claim result.wardrobe.grew_from(stock)
  claim every tag: Tag { is_restocked(tag, saved, result.wardrobe, stock) }

  var wardrobe = stock, unreadable_tags = List<Text>()
  for saved_tag, text in saved.sources {
    invariant wardrobe.grew_from(stock)
    invariant every tag: Tag {
      if not _rest.has(tag) {
        is_restocked(tag, saved, wardrobe, stock)
      } else {
        identical(wardrobe.items.get(tag), stock.items.get(tag))
      }
    }

    var item = read_saved(saved_tag, text) else {
      unreadable_tags.push(saved_tag)
      continue
    }

    item.id = if stock.items.has(item.tag) {
      stock.id_of(item.tag)
    } else {
      saved.ids.get(item.tag)
    }

    wardrobe.put(item) catch _ { unreadable_tags.push(saved_tag) }
  }

  Restocked { wardrobe, unreadable_tags }
}

// Saving what the workshop accepts adds or revises that item, and leaves every other as it was.
pub proof fn saving_grows_the_wardrobe(
  stock: Wardrobe,
  saved: SavedItems,
  older: SavedItems,
  text: Str,
  revising: Tag?,
) {
  claim if restock(stock, saved.over(older)) returns before
      and judge(text, revising, before.wardrobe) returns :accepted(item, _)
      and wardrobe_after_saving(item, stock, saved, older) returns now {
    now.grew_from(before.wardrobe)
      and now.holds(item)
      and now.differs_just_in(item.tag, before.wardrobe)
  }
}

fn wardrobe_after_saving(
  item: Item,
  stock: Wardrobe,
  take saved: SavedItems,
  older: SavedItems,
) -> Wardrobe {
  seen = copy saved.over(older).sources.get(item.tag)
  _ = keep(edit saved, older, item, seen)
  restock(stock, saved.over(older)).wardrobe
}
