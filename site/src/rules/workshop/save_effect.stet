// What saving an item does to the outfit, and what the workshop shows of that beforehand.
import ../item { Item }
import ../outfit { Outfit, Worn }
import ../pairs { with_item_on }
import ../wardrobe { Wardrobe }

pub type Effect = leave | put_on | take_off

// `before` is the wardrobe as it was just before the save.
pub fn effect_of_saving(item: Item, before: Wardrobe, outfit: Outfit, may_put_on: Bool) -> Effect {
  // An item that's on the figure stays as it is, unless this very save retires it.
  claim if outfit.worn.get(item.slot)?.tag == item.tag {
    result == if retires(item, before) { :take_off } else { :leave }
  } else {
    result != :take_off
  }

  // Neither a retired item nor a drawing for another outfit ever displaces what's worn.
  claim if item.is_retired or not may_put_on { result != :put_on }

  if not outfit.wears(item) {
    return if may_put_on and not item.is_retired { :put_on } else { :leave }
  }

  was_retired = before.items.get(item.tag)?.is_retired == true
  if item.is_retired and not was_retired { :take_off } else { :leave }
}

spec fn retires(item: Item, before: Wardrobe) -> Bool {
  item.is_retired and not (before.items.get(item.tag) is some(earlier) and earlier.is_retired)
}

// The preview has the item in its own dye, and never stows it.
pub fn outfit_for_preview(item: Item, take outfit: Outfit, wardrobe: Wardrobe) -> Outfit {
  if outfit.wears(item) {
    // Saving takes nothing off for an item that's already on.
    outfit.put_on(item.slot, Worn { tag: item.tag, dye: item.dye })
  } else {
    outfit = with_item_on(item, outfit, wardrobe)
  }

  if outfit.is_stowed(item.slot) { outfit.take_off(:both_hands) }
  outfit
}
