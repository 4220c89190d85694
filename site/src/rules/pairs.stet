// Pairs of items that are never worn together. They bear on what's put on, and not on how an outfit
// is drawn, so a share code that has such a pair still gives exactly its outfit.
import ./item { Item }
import ./outfit { Outfit, Worn }
import ./rig { Slot }
import ./wardrobe { Wardrobe }

pub fn are_a_pair(a: Item, b: Item) -> Bool { a.never_with.has(b.tag) or b.never_with.has(a.tag) }

// Whether the outfit has, in this slot, something whose lines name the item or that the item's do.
spec fn is_paired_in(slot: Slot, outfit: Outfit, item: Item, wardrobe: Wardrobe) -> Bool {
  wardrobe.item_in(outfit, slot) is some(worn)
    and (item.never_with.has(worn.tag) or worn.never_with.has(item.tag))
}

// Whether what's in one slot has a line that names what's in another, even if either is stowed.
spec fn forbids(a: Slot, b: Slot, outfit: Outfit, wardrobe: Wardrobe) -> Bool {
  a != b
    and wardrobe.item_in(outfit, a) is some(first)
    and wardrobe.item_in(outfit, b) is some(second)
    and first.never_with.has(second.tag)
}

pub spec fn has_no_pair(outfit: Outfit, wardrobe: Wardrobe) -> Bool {
  every a: Slot {
    every b: Slot { not forbids(a, b, outfit, wardrobe) }
  }
}

// The slots in which the outfit has something that the item is never worn with.
pub fn slots_paired_with(item: Item, outfit: Outfit, wardrobe: Wardrobe) -> List<Slot> {
  claim every slot: Slot {
    result.has(slot) == is_paired_in(slot, outfit, item, wardrobe)
  }

  Slot.all.filter(slot => wardrobe.item_in(outfit, slot) is some(worn) and are_a_pair(item, worn))
}

// What's on a slot's rack, and can be worn with all of the outfit.
pub fn choices_for(slot: Slot, outfit: Outfit, wardrobe: Wardrobe) -> List<Frozen<Item>> {
  claim every item in result {
    identical(wardrobe.items.get(item.tag), some(item))
      and every other: Slot { not is_paired_in(other, outfit, item, wardrobe) }
  }

  wardrobe.items.values().filter(
    item => item.slot == slot
      and not item.is_retired
      and slots_paired_with(item, outfit, wardrobe).is_empty()
  )
}

pub proof fn a_choice_makes_no_pair(
  item: Frozen<Item>,
  slot: Slot,
  before: Outfit,
  after: Outfit,
  wardrobe: Wardrobe,
) {
  require has_no_pair(before, wardrobe) and identical(wardrobe.item_in(after, slot), some(item))
  require every other: Slot { not is_paired_in(other, before, item, wardrobe) }
  require every other: Slot {
    other == slot or after.worn.get(other) == before.worn.get(other)
  }

  claim has_no_pair(after, wardrobe)
}

pub fn with_item_on(item: Item, outfit: Outfit, wardrobe: Wardrobe) -> Outfit {
  claim result.skin == outfit.skin
  claim result.worn.get(item.slot) == Worn { tag: item.tag, dye: item.dye }

  // What the item is never worn with comes off, and nothing else changes.
  claim every slot: Slot {
    slot == item.slot
      or if is_paired_in(slot, outfit, item, wardrobe) {
        not result.worn.has(slot)
      } else {
        result.worn.get(slot) == outfit.worn.get(slot)
      }
  }

  // No pair is brought together.
  claim every a: Slot {
    every b: Slot {
      if wardrobe.holds(item) and forbids(a, b, result, wardrobe) {
        a != item.slot and b != item.slot and forbids(a, b, outfit, wardrobe)
      }
    }
  }

  var dressed = copy outfit
  slots = slots_paired_with(item, outfit, wardrobe)
  for done, slot in slots {
    invariant dressed.skin == outfit.skin
    invariant every it: Slot {
      dressed.worn.get(it) == if slots[..done].has(it) { none } else { outfit.worn.get(it) }
    }

    dressed.take_off(slot)
  }

  dressed.put_on(item.slot, Worn { tag: item.tag, dye: item.dye })
  dressed
}

// The pairs among these items, by their places in the list. Each comes once.
pub fn pairs_among(items: [Frozen<Item>]) -> List<(Size, Size)> {
  claim every pair in result { pair.0 < pair.1 < items.size }
  claim every second in 0..items.size {
    every first in 0..second {
      result.has((first, second))
        == (items[first].never_with.has(items[second].tag)
          or items[second].never_with.has(items[first].tag))
    }
  }

  claim every at in 1..result.size { result[at - 1] < result[at] }

  var pairs = List<(Size, Size)>()
  for first in 0..items.size {
    for second in first + 1..items.size {
      invariant has_pairs_before((first, second), pairs, items)

      if are_a_pair(items[first], items[second]) { pairs.push((first, second)) }
    }
  }

  pairs
}

spec fn has_pairs_before(end: (Int, Int), pairs: [(Size, Size)], items: [Frozen<Item>]) -> Bool {
  (every pair in pairs {
    pair.0 < pair.1 < items.size
      and (pair.0 < end.0 or (pair.0 == end.0 and pair.1 < end.1))
      and are_a_pair(items[pair.0], items[pair.1])
  })
    and (every at in 1..pairs.size { pairs[at - 1] < pairs[at] })
    and (every b in 0..items.size {
      every a in 0..b {
        if (a < end.0 or (a == end.0 and b < end.1)) and are_a_pair(items[a], items[b]) {
          pairs.has((a, b))
        }
      }
    })
}
