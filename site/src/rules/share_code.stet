// A share code names items by their tags, and never by their places in a list. So it gives the
// same outfit however the wardrobe grows.
import ./code_text { Choices, Misspelled }
import ./outfit { Outfit, Tag, Worn }
import ./rig { Slot }
import ./wardrobe { Wardrobe }

pub type Unwearable = unknown_item(Tag) | slot_used_twice(Slot)

pub fn encode(outfit: Outfit) -> Text {
  claim code_text.spells(result, choices_of(outfit))
  claim never panics

  code_text.spell(choices_of(outfit)).utf8() else panic("a code is ASCII")
}

fn choices_of(outfit: Outfit) -> Choices { Choices { skin: outfit.skin, listed: outfit.listed() } }

// This gives the whole outfit or fails. It never leaves out an item that it doesn't know.
pub fn decode(code: Str, wardrobe: Wardrobe) -> Outfit {
  claim if succeeds {
    wardrobe.supplies(result) and is_just_what_it_says(result, code, wardrobe)
  }

  dress(code_text.parse(code), wardrobe)
}

// Whether `code` is well spelled, and the outfit has its skin and its items, and nothing else.
spec fn is_just_what_it_says(outfit: Outfit, code: [u8], wardrobe: Wardrobe) -> Bool {
  any choices: Choices {
    code_text.spells(code, choices)
      and outfit.skin == choices.skin
      and wears_just(outfit, choices.listed, wardrobe)
  }
}

spec fn can_be_worn(listed: [Worn], wardrobe: Wardrobe) -> Bool {
  every a in listed {
    wardrobe.items.has(a.tag)
      and every b in listed { a == b or wardrobe.slot_of(a.tag) != wardrobe.slot_of(b.tag) }
  }
}

spec fn wears_just(outfit: Outfit, listed: [Worn], wardrobe: Wardrobe) -> Bool {
  wardrobe.supplies(outfit)
    and (every _, worn in outfit.worn { listed.has(worn) })
    and (every worn in listed {
      wardrobe.slot_of(worn.tag) is some(slot) and outfit.worn.get(slot) == worn
    })
}

fn dress(choices: Choices, wardrobe: Wardrobe) -> Outfit {
  claim if can_be_worn(choices.listed, wardrobe) { succeeds }
  claim if succeeds {
    result.skin == choices.skin and wears_just(result, choices.listed, wardrobe)
  }

  var outfit = Outfit { skin: choices.skin }
  for done, worn in choices.listed {
    invariant outfit.skin == choices.skin and wears_just(outfit, choices.listed[..done], wardrobe)

    slot = wardrobe.slot_of(worn.tag) else fail Unwearable.unknown_item(worn.tag)
    if outfit.worn.get(slot) is some(other) and other != worn {
      fail Unwearable.slot_used_twice(slot)
    }

    outfit.put_on(slot, worn)
  }

  outfit
}

pub data Refusal { message: Text }

pub fn read_pasted(pasted: Str, wardrobe: Wardrobe) -> Outfit {
  claim if succeeds { is_just_what_it_says(result, tidy(pasted), wardrobe) }

  decode(tidy(pasted), wardrobe) catch reason {
    message: Text = match reason {
      Misspelled(:not_a_code) => "That isn't a share code. One starts with SKIN."
      Misspelled(:damaged) => "That code has a typo, or has been cut short."
      Misspelled(:unknown_color) => "That code uses a color that this page doesn't have."
      Unwearable(:unknown_item(tag)) => "That code uses {tag}, which isn't in this wardrobe."
      Unwearable(:slot_used_twice(slot)) => "That code has two items for the slot “{slot.label}”."
    }

    fail Refusal { message }
  }
}

// A link has the code after a #.
spec fn is_code_or_link(pasted: [u8], code: [u8]) -> Bool {
  pasted == code or pasted.ends_with(['#'] + code)
}

// Finds the code in what someone pasted, which may be a whole link, or broken over two lines.
fn tidy(pasted: Str) -> Text {
  claim every code: Text {
    if code_text.is_tidy(code) and is_code_or_link(pasted, code) { result == code }
  }

  (whole, fragment) = pasted.cut_last('#')
  (fragment else whole).words().list().join("").upper_ascii()
}

pub proof fn old_codes_survive(outfit: Outfit, then: Wardrobe, now: Wardrobe) {
  require then.supplies(outfit) and now.grew_from(then)
  claim decode(encode(outfit), now) == outfit

  choices = choices_of(outfit)
  prove code_text.parse(encode(outfit)) == choices
  prove now.supplies(outfit)
  prove wears_just(outfit, choices.listed, now)
  prove can_be_worn(choices.listed, now)
  prove every slot: Slot { dress(choices, now).worn.get(slot) == outfit.worn.get(slot) }
}

// That's also so of what the page calls, whether it's given the code or a link.
pub proof fn pasted_codes_survive(outfit: Outfit, pasted: Str, then: Wardrobe, now: Wardrobe) {
  require then.supplies(outfit) and now.grew_from(then)
  require is_code_or_link(pasted, encode(outfit))
  claim read_pasted(pasted, now) == outfit

  old_codes_survive(outfit, then, now)
  code_text.a_code_is_tidy(encode(outfit), choices_of(outfit))
}
