import ./rules/codes/share_code { decode, encode }
import ./rules/layers/figure { dress }
import ./rules/layers/rulebook { Rulebook }
import ./rules/outfit { Outfit, Worn }
import ./rules/rig { Facing, Slot }
import ./rules/surprise { surprise }
import ./rules/tag { Tag, body_tag }

// People hold codes with these tags. Add to this list, but never change a tag or its slot. The
// names are here to catch a tag that has gone to a different item.
const published: List<(Slot, List<(Tag, Str)>)> = [
  (
    :hair,
    [
      ("LONG", "Long hair"), ("BRAD", "Twin braids"), ("PONY", "Ponytail"), ("CROP", "Spiky crop"),
      ("CURL", "Big curls"),
    ],
  ),
  (
    :head,
    [
      ("HOOD", "Hood"), ("WIZD", "Wizard's hat"), ("STRW", "Straw hat"), ("HELM", "Plumed helm"),
      ("CRWN", "Circlet"),
    ],
  ),
  (:face, [("SPEC", "Spectacles"), ("PTCH", "Eye patch"), ("BERD", "Long beard")]),
  (:top, [("TUNC", "Tunic"), ("ROBE", "Robe"), ("SAIL", "Striped shirt")]),
  (:armor, [("JERK", "Jerkin"), ("TABD", "Tabard"), ("PLAT", "Plate armor")]),
  (:legs, [("TROU", "Trousers"), ("KILT", "Kilt")]),
  (:feet, [("BOOT", "Tall boots"), ("SHOE", "Curled shoes")]),
  (:cloak, [("CAPE", "Cape"), ("FURS", "Fur cloak"), ("PNCH", "Poncho")]),
  (:neck, [("SCRF", "Long scarf"), ("RUFF", "Ruff"), ("AMUL", "Amulet")]),
  (:waist, [("BELT", "Belt and pouch"), ("SASH", "Sash")]),
  (:gloves, [("GLOV", "Gloves"), ("GAUN", "Gauntlets")]),
  (:both_hands, [("LAMP", "Great lantern"), ("CHST", "Treasure chest")]),
  (:right_hand, [("SWRD", "Sword"), ("STAF", "Staff")]),
  (:left_hand, [("SHLD", "Shield"), ("BOWS", "Bow"), ("BOOK", "Spellbook")]),
  (:back, [("QUIV", "Quiver"), ("PACK", "Backpack"), ("WING", "Wings")]),
]

test "every tag that was ever published is still its item's, and in its slot" {
  wardrobe = stock()
  for (slot, tags) in published {
    for (tag, name) in tags {
      expect wardrobe.slot_of(tag) == slot and wardrobe.items[tag].name == name
    }
  }

  // Tags that start with X belong to the workshop.
  expect not wardrobe.items.any((tag, _) => tag.starts_with("X"))
  expect wardrobe.items.size == published.sum(((_, tags)) => tags.size)
}

// An item leaves alone the layers that have its own tag.
test "no item can have the body's tag" {
  expect not stock().items.has(body().tag) and not body().tag.starts_with("X")
}

test "an item lies on each of the body's layers, from every direction and in any slot" {
  (bare, slot, facing) = (body(), each(Slot.all), each(Facing.all))
  expect bare.tag == body_tag
  parts = bare.layers.map(layer => layer.part.name).join(" ")
  var wardrobe = Wardrobe()
  wardrobe.put(read_item("item XINK Ink\nslot {slot.name}\nlayer {parts}\nall: dye oval 0 90 9 9"))
  var outfit = Outfit {}
  outfit.put_on(slot, Worn { tag: "XINK", dye: :teal })
  layers = dress(bare, outfit, wardrobe, Rulebook {}).stack(facing).layers
  for at, layer in layers {
    if layer.tag == bare.tag {
      expect layers[at + 1..].any(other => other.part == layer.part)
    }
  }
}

// The workshop would refuse any revision of such an item.
test "nothing that's built in has a broken path" {
  expect body().broken_path is none
  for _, item in stock().items { expect item.broken_path is none }
}

test "an old code draws the same after new items are added ahead of the old ones" {
  (bare, built_in) = (body(), stock())
  var grown = Wardrobe()
  grown.put(Item { tag: "AAAA", name: "New hat", slot: :head, dye: :sky, hides: [:hair] })
  for item in built_in.items.values().reversed() { grown.put(item) }

  for seed in u64(0)..20 {
    outfit = surprise(built_in, seed)
    reread = decode(encode(outfit, built_in), grown)
    expect reread == outfit
    expect dress(bare, reread, grown, Rulebook {}).stacks()
      == dress(bare, outfit, built_in, Rulebook {}).stacks()
  }
}
