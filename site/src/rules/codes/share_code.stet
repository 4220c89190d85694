// A share code names items by their tags and ids, and never by their places in a list. So it gives
// the same outfit however the wardrobe grows.
import ../item_id { ItemId, are_different }
import ../outfit { Outfit, Worn }
import ../rig { Slot }
import ../tag { Tag }
import ../wardrobe { Wardrobe }
import ./code_text { Choices, Group, Misspelled }

pub type Unwearable = unknown_item(Tag) | different_item(Tag) | slot_used_twice(Slot)

pub fn encode(outfit: Outfit, wardrobe: Wardrobe) -> Text {
  claim code_text.spells(result, choices_of(outfit, wardrobe))
  claim never panics

  code_text.spell(choices_of(outfit, wardrobe)).utf8() else panic("a code is ASCII")
}

pub fn choices_of(outfit: Outfit, wardrobe: Wardrobe) -> Choices {
  claim result.skin == outfit.skin and items_in(result.groups) == outfit.listed()
  claim has_the_ids(result.groups, wardrobe)

  // Without ids, a code is spelled as it was before there were any.
  claim if every worn in outfit.listed() { wardrobe.id_of(worn.tag) is none } {
    result.groups == outfit.listed().map(worn => Group.item(worn))
  }

  var groups = List<Group>()
  for worn in outfit.listed() {
    groups.push(:item(worn))
    if wardrobe.id_of(worn.tag) is some(id) { groups.push(:id(id)) }
  }

  Choices { skin: outfit.skin, groups }
}

spec fn items_in(groups: [Group]) -> [Worn] {
  groups.filter_map(group => if group is :item(worn) { some(worn) } else { none })
}

// Whether each item is followed by its id if it has one, and there are no other ids.
spec fn has_the_ids(groups: [Group], wardrobe: Wardrobe) -> Bool {
  every at, group in groups {
    match group {
      :item(worn) => id_after(at, groups) == wardrobe.id_of(worn.tag)
      :id(_) => at > 0 and groups[at - 1] is :item(_)
    }
  }
}

fn id_after(at: Size, groups: [Group]) -> ItemId? {
  if groups.get(at + 1) is some(:id(id)) { id } else { none }
}

// This gives the whole outfit or fails. It never leaves out an item that it doesn't know.
pub fn decode(code: Str, wardrobe: Wardrobe) -> Outfit {
  claim if succeeds {
    wardrobe.supplies(result) and is_just_what_it_says(result, code, wardrobe)
  }

  outfit_from(code_text.parse(code), wardrobe)
}

// Whether `code` is well spelled, and the outfit has its skin and its items, and nothing else.
spec fn is_just_what_it_says(outfit: Outfit, code: [u8], wardrobe: Wardrobe) -> Bool {
  any choices: Choices {
    code_text.spells(code, choices)
      and outfit.skin == choices.skin
      and wears_just(outfit, items_in(choices.groups), wardrobe)
      and names_no_other_item(choices.groups, wardrobe)
  }
}

spec fn can_be_worn(listed: [Worn], wardrobe: Wardrobe) -> Bool {
  every a in listed {
    wardrobe.items.has(a.tag)
      and every b in listed { a == b or wardrobe.slot_of(a.tag) != wardrobe.slot_of(b.tag) }
  }
}

spec fn names_no_other_item(groups: [Group], wardrobe: Wardrobe) -> Bool {
  every at, group in groups {
    match group {
      :item(worn) => not are_different(id_after(at, groups), wardrobe.id_of(worn.tag))
      :id(_) => at > 0 and groups[at - 1] is :item(_)
    }
  }
}

spec fn wears_just(outfit: Outfit, listed: [Worn], wardrobe: Wardrobe) -> Bool {
  wardrobe.supplies(outfit)
    and (every _, worn in outfit.worn { listed.has(worn) })
    and (every worn in listed {
      wardrobe.slot_of(worn.tag) is some(slot) and outfit.worn.get(slot) == worn
    })
}

fn outfit_from(choices: Choices, wardrobe: Wardrobe) -> Outfit {
  spec listed = items_in(choices.groups)
  claim if can_be_worn(listed, wardrobe) and names_no_other_item(choices.groups, wardrobe) {
    succeeds
  }

  claim if succeeds {
    result.skin == choices.skin
      and wears_just(result, listed, wardrobe)
      and names_no_other_item(choices.groups, wardrobe)
  }

  var outfit = Outfit { skin: choices.skin }
  for at, group in choices.groups {
    invariant outfit.skin == choices.skin
      and wears_just(outfit, items_in(choices.groups[..at]), wardrobe)

    :item(worn) = group else {
      if at == 0 or choices.groups[at - 1] is :id(_) { fail Misspelled.damaged }
      continue
    }

    slot = wardrobe.slot_of(worn.tag) else fail Unwearable.unknown_item(worn.tag)
    if are_different(id_after(at, choices.groups), wardrobe.id_of(worn.tag)) {
      fail Unwearable.different_item(worn.tag)
    }

    if outfit.worn.get(slot) is some(other) and other != worn {
      fail Unwearable.slot_used_twice(slot)
    }

    outfit.put_on(slot, worn)
  }

  outfit
}

pub data Refusal { message: Text }

pub fn read_pasted(pasted: Str, wardrobe: Wardrobe) -> Outfit {
  claim if succeeds { is_just_what_it_says(result, code_in(pasted), wardrobe) }

  decode(code_in(pasted), wardrobe) catch reason {
    message: Text = match reason {
      Misspelled(:not_a_code) => "That isn't a share code. One starts with SKIN."
      Misspelled(:damaged) => "That code has a typo, or has been cut short."
      Misspelled(:unknown_color) => "That code uses a color that this page doesn't have."
      Unwearable(:unknown_item(tag)) => "That code uses {tag}, which isn't in this wardrobe."
      Unwearable(:different_item(tag)) =>
        "That code's {tag} is a different item from the {tag} in this wardrobe."
      Unwearable(:slot_used_twice(slot)) => "That code has two items for the slot “{slot.label}”."
    }

    fail Refusal { message }
  }
}

// A link has the code after a #.
spec fn is_code_or_link(pasted: [u8], code: [u8]) -> Bool {
  pasted == code or pasted.ends_with(['#'] + code)
}

// Finds the code in what someone pasted, which may be a whole link, or broken over two lines.
pub fn code_in(pasted: Str) -> Text {
  claim every code: Text {
    if code_text.is_tidy(code) and is_code_or_link(pasted, code) { result == code }
  }

  (whole, fragment) = pasted.cut_last('#')
  (fragment else whole).words().list().join("").upper_ascii()
}

// A code opens wherever its items are, whichever browser that is and whatever else it has.
pub proof fn codes_travel(outfit: Outfit, theirs: Wardrobe, ours: Wardrobe) {
  require ours.supplies(outfit)
  require every _, worn in outfit.worn {
    theirs.id_of(worn.tag) == ours.id_of(worn.tag)
      or theirs.id_of(worn.tag) is none
      or ours.id_of(worn.tag) is none
  }

  claim decode(encode(outfit, theirs), ours) == outfit

  choices = choices_of(outfit, theirs)
  prove code_text.parse(encode(outfit, theirs)) == choices
  prove wears_just(outfit, items_in(choices.groups), ours)
  prove can_be_worn(items_in(choices.groups), ours)
  prove every slot: Slot {
    outfit_from(choices, ours).worn.get(slot) == outfit.worn.get(slot)
  }
}

pub proof fn old_codes_survive(outfit: Outfit, then: Wardrobe, now: Wardrobe) {
  require then.supplies(outfit) and now.grew_from(then)
  claim decode(encode(outfit, then), now) == outfit

  codes_travel(outfit, then, now)
}

// That's also so of what the page calls, whether it's given the code or a link.
pub proof fn pasted_codes_survive(outfit: Outfit, pasted: Str, then: Wardrobe, now: Wardrobe) {
  require then.supplies(outfit) and now.grew_from(then)
  require is_code_or_link(pasted, encode(outfit, then))
  claim read_pasted(pasted, now) == outfit

  old_codes_survive(outfit, then, now)
  code_text.a_code_is_tidy(encode(outfit, then), choices_of(outfit, then))
}

// A code or a link never puts on an item that merely has the tag of one of its own.
pub proof fn a_shared_tag_is_not_enough(
  outfit: Outfit,
  pasted: Str,
  theirs: Wardrobe,
  ours: Wardrobe,
) {
  require is_code_or_link(pasted, encode(outfit, theirs))
  claim if read_pasted(pasted, ours) returns _ {
    every _, worn in outfit.worn {
      if theirs.id_of(worn.tag) is some(meant) and ours.id_of(worn.tag) is some(found) {
        meant == found
      }
    }
  }

  choices = choices_of(outfit, theirs)
  code_text.a_code_is_tidy(encode(outfit, theirs), choices)
  prove code_text.parse(encode(outfit, theirs)) == choices
  if read_pasted(pasted, ours) returns _ {
    prove code_in(pasted) == encode(outfit, theirs)
    prove names_no_other_item(choices.groups, ours)
    prove every _, worn in outfit.worn { items_in(choices.groups).has(worn) }
    prove every _, worn in outfit.worn { choices.groups.has(:item(worn)) }
  }
}
