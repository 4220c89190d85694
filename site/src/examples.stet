// Outfits to start from. They're kept as share codes, so they also show that old codes still work.
import random
import ./rules/dyes { Dye, Skin }
import ./rules/outfit { Outfit, Worn }
import ./rules/pairs { a_choice_makes_no_pair, choices_for, has_no_pair }
import ./rules/rig { Slot }
import ./rules/wardrobe { Wardrobe }

pub data Example { key name: Text, shows: Text, code: Text }

pub const all: List<Example> = [
  Example {
    name: "Lamplighter",
    shows: "Tucked hair, a cape and full hands",
    code: "SKIN1-LONG1-HOOD3-TUNC9-TROUC-BOOTB-CAPE3-BELTB-LAMP2-SWRD2-86",
  },
  Example {
    name: "Knight",
    shows: "A helm hides the hair",
    code: "SKIN3-CURLC-HELM0-TUNC6-PLATA-TROUC-BOOTA-CAPE0-GAUNA-SWRD2-SHLD6-75",
  },
  Example {
    name: "Wizard",
    shows: "A hat flattens it",
    code: "SKIN0-LONGA-WIZD6-BERDA-ROBE6-SHOE0-SASH2-STAF5-BOOK0-11",
  },
  Example {
    name: "Pirate",
    shows: "Shirt into trousers into boots",
    code: "SKIN4-PONY0-PTCHC-SAIL5-JERKB-TROU6-BOOTC-SASH0-CHSTB-34",
  },
  Example {
    name: "Acolyte",
    shows: "Alternates that nobody has drawn",
    code: "SKIN2-BRAD2-HOOD9-ROBE4-SHOEB-AMUL4-LAMP2-53",
  },
  Example {
    name: "Ranger",
    shows: "Two rules clash, at the back",
    code: "SKIN5-CROPB-TUNC3-JERKB-TROUC-BOOTB-FURSC-GLOVB-BOWSB-QUIVB-33",
  },
  Example {
    name: "Herald",
    shows: "Three rules run in a loop",
    code: "SKIN3-CURLB-CRWN4-TUNC5-TABD6-TROU9-SHOE6-SCRF2-SASH7-STAF2-50",
  },
]

// How often a surprise outfit has something in each slot.
table percent_filled(slot: Slot) -> Int {
  :hair or :top or :legs or :feet => 100
  :both_hands or :face            => 25
  else                            => 50
}

pub fn surprise(wardrobe: Wardrobe, seed: u64) -> Outfit {
  claim has_no_pair(result, wardrobe)

  var dice = random.new(seed)
  var outfit = Outfit { skin: Skin.all[dice.below(Skin.all.size)] }

  // What's picked first keeps out the other half of any pair. In a fixed order, a hat that goes
  // with no hair would never turn up.
  var slots: List<Slot> = Slot.all
  if wardrobe.items.any((_, item) => not item.never_with.is_empty()) { dice.shuffle(edit slots) }
  for slot in slots {
    invariant has_no_pair(outfit, wardrobe)

    offered = choices_for(slot, outfit, wardrobe)
    if offered.is_empty() or dice.below(100) >= percent_filled(slot) { continue }
    item = offered[dice.below(offered.size)]
    spec before = outfit
    outfit.put_on(slot, Worn { tag: item.tag, dye: Dye.all[dice.below(Dye.all.size)] })
    proof a_choice_makes_no_pair(item, slot, before, outfit, wardrobe)
  }

  outfit
}
