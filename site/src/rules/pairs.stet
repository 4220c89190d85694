// Pairs of items that are never worn together. They bear on what's put on, and not on how an outfit
// is drawn, so a share code that has such a pair still gives exactly its outfit.
import ./item { Item }
import ./outfit { Outfit, Worn }
import ./rig { Slot }
import ./wardrobe { Wardrobe }

pub fn are_rivals(a: Item, b: Item) -> Bool {
  a.never_with.has(b.tag) or b.never_with.has(a.tag)
}

// Whether the outfit has, in this slot, something whose lines name the item or that the item's do.
spec fn has_rival_in(slot: Slot, outfit: Outfit, item: Item, wardrobe: Wardrobe) -> Bool {
  wardrobe.item_in(outfit, slot) is some(worn)
    and (item.never_with.has(worn.tag) or worn.never_with.has(item.tag))
}

// Whether what's in one slot has a line that names what's in another, even if either is stowed.
pub spec fn forbids(a: Slot, b: Slot, outfit: Outfit, wardrobe: Wardrobe) -> Bool {
  a != b
    and wardrobe.item_in(outfit, a) is some(first)
    and wardrobe.item_in(outfit, b) is some(second)
    and first.never_with.has(second.tag)
}

// The slots in which the outfit has something that the item is never worn with.
pub fn rival_slots(item: Item, outfit: Outfit, wardrobe: Wardrobe) -> List<Slot> {
  claim every slot: Slot { result.has(slot) == has_rival_in(slot, outfit, item, wardrobe) }

  Slot.all.filter(slot => wardrobe.item_in(outfit, slot) is some(worn) and are_rivals(item, worn))
}

pub fn with_item_on(item: Item, outfit: Outfit, wardrobe: Wardrobe) -> Outfit {
  claim result.skin == outfit.skin
  claim result.worn.get(item.slot) == Worn { tag: item.tag, dye: item.dye }

  // The item's rivals come off, and nothing else changes.
  claim every slot: Slot {
    slot == item.slot
      or if has_rival_in(slot, outfit, item, wardrobe) {
        not result.worn.has(slot)
      } else {
        result.worn.get(slot) == outfit.worn.get(slot)
      }
  }

  // No pair is brought together.
  claim every a: Slot {
    every b: Slot {
      if wardrobe.holds(item) and forbids(a, b, result, wardrobe) {
        a != item.slot and b != item.slot and forbids(a, b, outfit, wardrobe)
      }
    }
  }

  var dressed = outfit
  for slot in rival_slots(item, outfit, wardrobe) { dressed.take_off(slot) }
  dressed.put_on(item.slot, Worn { tag: item.tag, dye: item.dye })
  dressed
}

// The pairs among these items, by their places in the list. Each comes once, with the earlier first.
pub fn pairs_among(items: [Frozen<Item>]) -> List<(Size, Size)> {
  claim every pair in result { pair.0 < pair.1 < items.size }
  claim every second in 0..items.size {
    every first in 0..second {
      result.has((first, second))
        == (items[first].never_with.has(items[second].tag)
          or items[second].never_with.has(items[first].tag))
    }
  }

  claim every at in 1..result.size { result[at - 1] < result[at] }

  var pairs = List<(Size, Size)>()
  for first in 0..items.size {
    for second in first + 1..items.size {
      if are_rivals(items[first], items[second]) { pairs.push((first, second)) }
    }
  }

  pairs
}
