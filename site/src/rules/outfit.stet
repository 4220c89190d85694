// An outfit records only what was chosen. What's hidden, swapped or stowed is worked out from it
// afresh and never stored, which is why taking an item off restores everything.
import ./dyes { Dye, Skin }
import ./item { Item }
import ./rig { Slot }
import ./tag { Tag }

pub data Worn { tag: Tag, dye: Dye }
pub data Outfit { skin: Skin = :sand, worn: Map<Slot, Worn> = Map() }

// An item that's stowed counts as worn.
pub fn Outfit.wears(self, item: Item) -> Bool { @worn.get(item.slot)?.tag == item.tag }

// This replaces whatever was in the slot.
pub fn Outfit.put_on(edit self, slot: Slot, worn: Worn) {
  claim @worn.get(slot) == worn and @skin == old @skin
  claim every other: Slot { other == slot or @worn.get(other) == (old @worn).get(other) }

  @worn[slot] = worn
}

pub fn Outfit.take_off(edit self, slot: Slot) {
  claim not @worn.has(slot) and @skin == old @skin
  claim every other: Slot { other == slot or @worn.get(other) == (old @worn).get(other) }

  _ = @worn.swap_remove(slot)
}

pub fn Outfit.without(self, slot: Slot) -> Outfit {
  var rest = self
  rest.take_off(slot)
  rest
}

// What's in one hand stays in the outfit, but is put away, while something takes both.
pub fn Outfit.is_stowed(self, slot: Slot) -> Bool {
  slot is :left_hand | :right_hand and @worn.has(:both_hands)
}

// Lists what's worn by slot, so the order of dressing never shows.
pub fn Outfit.listed(self) -> List<Worn> {
  claim every _, worn in @worn { result.has(worn) }
  claim every worn in result {
    any slot: Slot { @worn.get(slot) == worn }
  }

  var listed = List<Worn>()
  for done, slot in Slot.all {
    invariant every earlier, worn in @worn {
      if Int(earlier) < done { listed.has(worn) }
    }

    if @worn.get(slot) is some(worn) { listed.push(worn) }
  }

  listed
}

test "a lantern stows a sword until it's put down" {
  var outfit = Outfit {}
  outfit.put_on(:right_hand, Worn { tag: "SWRD", dye: :gold })
  before = outfit
  outfit.put_on(:both_hands, Worn { tag: "LAMP", dye: :gold })
  expect Slot.all.filter(slot => outfit.is_stowed(slot)) == [:right_hand, :left_hand]
  expect outfit.listed().map(worn => worn.tag) == ["LAMP", "SWRD"]
  outfit.take_off(:both_hands)
  expect outfit == before and not outfit.is_stowed(:right_hand)
}
