// A random outfit from the racks.
import random
import ./dyes { Dye, Skin }
import ./outfit { Outfit, Worn }
import ./pairs { a_choice_makes_no_pair, choices_for, has_no_pair }
import ./rig { Slot }
import ./wardrobe { Wardrobe }

// How often a surprise outfit has something in each slot.
table percent_filled(slot: Slot) -> Int {
  :hair or :top or :legs or :feet => 100
  :both_hands or :face            => 25
  else                            => 50
}

pub fn surprise(wardrobe: Wardrobe, seed: u64) -> Outfit {
  claim has_no_pair(result, wardrobe)

  var dice = random.new(seed)
  var outfit = Outfit { skin: Skin.all[dice.below(Skin.all.size)] }

  // What's picked first keeps out the other half of any pair. In a fixed order, a hat that goes
  // with no hair would never turn up.
  var slots: List<Slot> = Slot.all
  if wardrobe.items.any((_, item) => not item.never_with.is_empty()) { dice.shuffle(edit slots) }
  for slot in slots {
    invariant has_no_pair(outfit, wardrobe)

    offered = choices_for(slot, outfit, wardrobe)
    if offered.is_empty() or dice.below(100) >= percent_filled(slot) { continue }
    item = offered[dice.below(offered.size)]
    spec before = outfit
    outfit.put_on(slot, Worn { tag: item.tag, dye: Dye.all[dice.below(Dye.all.size)] })
    proof a_choice_makes_no_pair(item, slot, before, outfit, wardrobe)
  }

  outfit
}
