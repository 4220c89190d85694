// The items that Check wardrobe picks from, and which of them can be on the figure together. A
// group of items stands for the outfit that wears just those.
import ../item { Item, Layer }
import ../outfit { Outfit, Worn }
import ../pairs { are_a_pair }
import ../rig { Part, Slot }
import ../tag { body_tag, is_artists_tag }
import ../wardrobe { Wardrobe }

// `items` has the body, and then all that's on the racks.
pub data Pool { body: Frozen<Item>, items: List<Frozen<Item>> }

pub fn Pool.new(body: Frozen<Item>, wardrobe: Wardrobe) -> Pool {
  claim identical(result.body, body) and result.has(body)
  claim every _, item in wardrobe.items { item.is_retired or result.has(item) }
  claim every item in result.items { identical(item, body) or not item.is_retired }

  Pool { body, items: [body] + in_check_order(wardrobe).filter(item => not item.is_retired) }
}

pub spec fn Pool.has(self, item: Frozen<Item>) -> Bool { is_among(item, @items) }

pub spec fn is_among(item: Frozen<Item>, items: [Frozen<Item>]) -> Bool {
  any other in items { identical(other, item) }
}

// Whether these could be the rest of a figure from the racks, around the owner of some layer.
pub spec fn Pool.can_surround(self, owner: Frozen<Item>, others: [Frozen<Item>]) -> Bool {
  (owner.tag == @body.tag or is_among(@body, others))
    and (every other in others { @has(other) and can_meet(owner, other) })
    and (every a in others {
      every b in others { identical(a, b) or can_meet(a, b) }
    })
}

// The artist's items go by tag, so that it doesn't matter which was saved first.
pub fn in_check_order(wardrobe: Wardrobe) -> List<Frozen<Item>> {
  wardrobe.items.values()
    .sorted_by(item => (Int(item.slot), if is_artists_tag(item.tag) { item.tag[..] } else { "" }))
}

// The items that can make another's layer of this part show an alternate.
pub fn Pool.askers(self, part: Part) -> List<Frozen<Item>> {
  @items.filter(item => item.swaps.has(part) and not item.hides.has(part))
}

// The items that bear on the owner's layers, in the outfit that has just it and the group.
pub fn Pool.others_than(self, owner: Frozen<Item>, group: [Frozen<Item>]) -> List<Frozen<Item>> {
  claim every item in result {
    item.tag != owner.tag and (is_among(item, group) or identical(item, @body))
  }

  claim every item in group { item.tag == owner.tag or is_among(item, result) }

  (group + [@body]).filter(item => item.tag != owner.tag)
}

// Whether these are two items that may both be on the figure, with neither of them stowed. The body
// goes with everything, even if a `never with` line has its tag.
pub fn can_meet(a: Frozen<Item>, b: Frozen<Item>) -> Bool {
  spec has_body = a.tag == body_tag or b.tag == body_tag
  spec is_pair = a.never_with.has(b.tag) or b.never_with.has(a.tag)
  claim if is_pair and not has_body { not result }
  claim if not is_pair and a.tag != b.tag and not do_clash(a.slot, b.slot) { result }

  if a.tag == b.tag { return false }
  a.tag == body_tag or b.tag == body_tag or not (do_clash(a.slot, b.slot) or are_a_pair(a, b))
}

table do_clash_in_hands(a: Slot, b: Slot) -> Bool {
  :both_hands               | :left_hand or :right_hand => true
  :left_hand or :right_hand | :both_hands               => true
  _                         | _                         => false
}

pub fn do_clash(a: Slot, b: Slot) -> Bool {
  // The check passes over no two slots that an outfit can fill without stowing either.
  claim every outfit: Outfit {
    if a != b and outfit.worn.has(a) and outfit.worn.has(b) and result {
      outfit.is_stowed(a) or outfit.is_stowed(b)
    }
  }

  a == b or do_clash_in_hands(a, b)
}

pub fn without_body(group: [Frozen<Item>]) -> List<Frozen<Item>> {
  group.filter(item => item.tag != body_tag)
}

pub fn outfit_of(group: [Frozen<Item>]) -> Outfit {
  worn = without_body(group).sorted_by(item => Int(item.slot))
  Outfit { worn: Map.of(worn, item => (item.slot, Worn { tag: item.tag, dye: item.dye })) }
}

pub fn Pool.layers_of(self, part: Part) -> List<(Frozen<Item>, Layer)> {
  claim every it in result { it.1.part == part }
  claim every item in @items {
    every layer in item.layers {
      layer.part != part or any it in result { identical(it.0, item) and identical(it.1, layer) }
    }
  }

  @items.flat_map(
    item => item.layers.filter(layer => layer.part == part).map(layer => (item, layer))
  )
}
