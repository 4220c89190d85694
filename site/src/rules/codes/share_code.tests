import ../dyes { Dye, Skin }
import ../item { Item }
import ../outfit { Worn }
import ./code_text { Misspelled }

// Their check digits were worked out separately.
const hooded = "SKIN1-LONG1-HOOD3-68"
const capped = "SKIN1-LONG1-XCAP9-K7Q2M-35"

fn stock(edit wardrobe: Wardrobe, tag: Tag, slot: Slot) {
  wardrobe.put(Item { tag, name: "Sample", slot, dye: :linen })
}

fn small_wardrobe() -> Wardrobe {
  var wardrobe = Wardrobe()
  stock(edit wardrobe, "HOOD", :head)
  stock(edit wardrobe, "HELM", :head)
  stock(edit wardrobe, "LONG", :hair)
  wardrobe
}

test "a code is spelled by slot, whatever was put on first" {
  var outfit = Outfit {}
  expect encode(outfit, small_wardrobe()) == "SKIN1-68"
  outfit.put_on(:head, Worn { tag: "HOOD", dye: :moss })
  outfit.put_on(:hair, Worn { tag: "LONG", dye: :ginger })
  expect encode(outfit, small_wardrobe()) == hooded
  expect decode(hooded, small_wardrobe()) == outfit
}

test "a code that can't be worn in full is refused" {
  wardrobe = small_wardrobe()
  expect decode("", wardrobe) fails Misspelled.not_a_code
  expect decode("SKIN1-LONG1-XHAT3-23", wardrobe) fails Unwearable.unknown_item("XHAT")
  expect decode("SKIN1-HELM1-HOOD3-20", wardrobe) fails Unwearable.slot_used_twice(:head)
  expect decode("SKIN1-HOODZ-17", wardrobe) fails Misspelled.unknown_color
  expect decode("SKINZ-12", wardrobe) fails Misspelled.unknown_color
}

fn with_cap(id: ItemId?) -> Wardrobe {
  var wardrobe = small_wardrobe()
  wardrobe.put(Item { tag: "XCAP", name: "Cap", slot: :head, dye: :linen, id })
  wardrobe
}

test "an item's id follows it, and counts where the code and the wardrobe both have one" {
  (ours, theirs, old_one) = (with_cap("K7Q2M"), with_cap("K7Q2N"), with_cap(none))
  outfit = decode(capped, ours)
  expect encode(outfit, ours) == capped and encode(outfit, old_one) == "SKIN1-LONG1-XCAP9-33"
  expect decode(capped, theirs) fails Unwearable.different_item("XCAP")
  expect decode(capped, old_one) == outfit and decode("SKIN1-LONG1-XCAP9-33", theirs) == outfit
}

test "an id that follows no item is refused" {
  code = each("SKIN1-K7Q2M-XCAP9-26", "SKIN1-XCAP9-K7Q2M-K7Q2N-52")
  expect decode(code, with_cap("K7Q2M")) fails Misspelled.damaged
}

test "a code that's cut short, or has a wrong or a swapped character, is refused" {
  code = each(hooded, capped)
  for at in 0..code.size {
    expect code_text.parse(code.bytes[..at]) fails
    for wrong in u8('!')..='~' {
      var typed: List<u8> = code.bytes
      typed[at] = wrong
      if typed != code.bytes { expect code_text.parse(typed) fails }
    }

    var swapped: List<u8> = code.bytes
    swapped.swap(at, max(at - 1, 0))
    if swapped != code.bytes { expect code_text.parse(swapped) fails }
  }
}

test "a pasted code may be in a link, in lower case, or broken over lines" {
  expect code_in("https://example.com/dress/#{hooded}") == hooded
  expect code_in(" {hooded.lower_ascii().replace("-", "-\n ")} ") == hooded
}

test "a pasted link is worn in full, or refused" {
  wardrobe = small_wardrobe()
  expect read_pasted("SKIN1-LONG1-XHAT3-23", wardrobe) fails Refusal { .. }
  expect read_pasted("https://example.com/#", wardrobe) fails Refusal { .. }
  expect read_pasted("https://example.com/#top#{hooded}", wardrobe).listed()
    == [Worn { tag: "LONG", dye: :ginger }, Worn { tag: "HOOD", dye: :moss }]
}

test "the marks that codes already use keep their colors" {
  dyes =
    "0crimson 1ginger 2gold 3moss 4teal 5sky 6indigo 7plum 8rose 9linen Asilver Bwalnut Ccharcoal"
  skins = "0ivory 1sand 2honey 3bronze 4umber 5goblin"
  for word in dyes.words() {
    expect Dye.all.any(dye => "{Char(dye.mark)}{dye.name}" == word)
  }

  for word in skins.words() {
    expect Skin.all.any(skin => "{Char(skin.mark)}{skin.name}" == word)
  }
}
