// What saving an item does to the outfit.
import ./item { Item }
import ./outfit { Outfit }
import ./wardrobe { Wardrobe }

pub type Effect = leave | put_on | take_off

// `before` is the wardrobe as it was just before the save.
pub fn effect_of_saving(item: Item, before: Wardrobe, outfit: Outfit, may_put_on: Bool) -> Effect {
  // An item that's on the figure stays as it is, unless this very save retires it.
  claim if outfit.worn.get(item.slot)?.tag == item.tag {
    result == if retires(item, before) { :take_off } else { :leave }
  } else {
    result != :take_off
  }

  // Neither a retired item nor a drawing for another outfit ever displaces what's worn.
  claim if item.is_retired or not may_put_on { result != :put_on }

  if outfit.worn.get(item.slot)?.tag != item.tag {
    return if may_put_on and not item.is_retired { :put_on } else { :leave }
  }

  was_retired = before.items.get(item.tag)?.is_retired == true
  if item.is_retired and not was_retired { :take_off } else { :leave }
}

spec fn retires(item: Item, before: Wardrobe) -> Bool {
  item.is_retired and not (before.items.get(item.tag) is some(earlier) and earlier.is_retired)
}
