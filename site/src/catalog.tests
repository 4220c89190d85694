import ./rules/outfit { Tag }
import ./rules/rig { Slot }

// People hold codes with these tags. Add to this list, but never change what's in it.
const published: List<(Slot, List<Tag>)> = [
  (:hair, ["LONG", "BRAD", "PONY", "CROP", "CURL"]),
  (:head, ["HOOD", "WIZD", "STRW", "HELM", "CRWN"]),
  (:face, ["SPEC", "PTCH", "BERD"]),
  (:top, ["TUNC", "ROBE", "SAIL"]),
  (:armor, ["JERK", "TABD", "PLAT"]),
  (:legs, ["TROU", "KILT"]),
  (:feet, ["BOOT", "SHOE"]),
  (:cloak, ["CAPE", "FURS", "PNCH"]),
  (:neck, ["SCRF", "RUFF", "AMUL"]),
  (:waist, ["BELT", "SASH"]),
  (:gloves, ["GLOV", "GAUN"]),
  (:both_hands, ["LAMP", "CHST"]),
  (:right_hand, ["SWRD", "STAF"]),
  (:left_hand, ["SHLD", "BOWS", "BOOK"]),
  (:back, ["QUIV", "PACK", "WING"]),
]

test "every tag that was ever published is still in its slot" {
  wardrobe = stock()
  for (slot, tags) in published {
    for tag in tags { expect wardrobe.slot_of(tag) == slot }
  }

  // Tags that start with X belong to the workshop.
  expect not wardrobe.items.any((tag, _) => tag.starts_with("X"))
  expect wardrobe.items.size == published.sum(((_, tags)) => tags.size)
}
