// How a share code is spelled, as in SKIN1-LONG1-HOOD3-68. That's the skin, then each item's tag
// and dye, and then two check digits. An item's id comes right after it, as in
// SKIN1-XHAT9-K7Q2M-19. Nothing here knows of a wardrobe.
import ../dyes { Dye, Skin }
import ../item_id { ItemId }
import ../outfit { Worn }
import ../tag { Tag }

part proofs/typos

const head_size = 5
const group_size = 6
const check_size = 3

pub type Group = item(Worn) | id(ItemId)

pub data Choices { skin: Skin, groups: List<Group> }

pub type Misspelled = not_a_code | damaged | unknown_color

spec fn is_group_at(code: [u8], at: Int, group: Group) -> Bool {
  0 <= at and at + group_size <= code.size and code[at] == '-' and match group {
    :item(worn) => code[at + 5] == worn.dye.mark
      and every i in 0..4 { code[at + 1 + i] == worn.tag[i] }
    :id(id) => every i in 0..5 { code[at + 1 + i] == id[i] }
  }
}

pub spec fn spells(code: [u8], choices: Choices) -> Bool {
  end = head_size + group_size * choices.groups.size
  code.size == end + check_size
    and code.starts_with("SKIN")
    and code[4] == choices.skin.mark
    and (every i, group in choices.groups { is_group_at(code, head_size + group_size * i, group) })
    and code[end..] == check_group(code[..end])
}

pub spec fn is_tidy(code: [u8]) -> Bool {
  every byte in code { byte is 'A'..='Z' | '0'..='9' | '-' }
}

pub proof fn a_code_is_tidy(code: [u8], choices: Choices) {
  require spells(code, choices)
  claim is_tidy(code)
}

pub fn spell(choices: Choices) -> List<u8> {
  claim spells(result, choices) and result.is_ascii()

  var code: List<u8> = ['S', 'K', 'I', 'N', choices.skin.mark]
  for done, group in choices.groups {
    invariant code.size == head_size + group_size * done and code.is_ascii()
    invariant every i in 0..done {
      is_group_at(code, head_size + group_size * i, choices.groups[i])
    }

    code.extend(match group {
      :item(worn) => ['-', worn.tag[0], worn.tag[1], worn.tag[2], worn.tag[3], worn.dye.mark]
      :id(id) => ['-', id[0], id[1], id[2], id[3], id[4]]
    })
  }

  concat([code, check_group(code)])
}

pub fn parse(code: [u8]) -> Choices {
  claim if succeeds { spells(code, result) }
  claim every choices: Choices {
    if spells(code, choices) { succeeds and result == choices }
  }

  if not code.starts_with("SKIN") { fail Misspelled.not_a_code }
  end = code.size - check_size
  if end < head_size or (end - head_size) % group_size != 0 { fail Misspelled.damaged }
  if code[end..] != check_group(code[..end]) { fail Misspelled.damaged }
  skin = Skin.all.first_where(skin => skin.mark == code[4]) else fail Misspelled.unknown_color
  var groups = List<Group>()
  for done in 0..(end - head_size) / group_size {
    groups.push(parse_group(code, head_size + group_size * done))
  }

  Choices { skin, groups }
}

fn parse_group(code: [u8], at: Size) -> Group {
  require at + group_size <= code.size
  claim if succeeds { is_group_at(code, at, result) }
  claim every group: Group {
    if is_group_at(code, at, group) { succeeds and result == group }
  }

  if code[at] != '-' { fail Misspelled.damaged }
  if code[at + 1..at + 6].utf8() is some(whole) and ItemId.of(whole) is some(id) { return :id(id) }
  letters = code[at + 1..at + 5].utf8() else fail Misspelled.damaged
  tag = Tag.of(letters) else fail Misspelled.damaged
  dye = Dye.all.first_where(dye => dye.mark == code[at + 5]) else fail Misspelled.unknown_color
  :item(Worn { tag, dye })
}

// The sum is taken modulo a prime, as a bank account's is, so that one wrong character or two
// swapped ones always change it.
fn check_group(body: [u8]) -> [u8; 3] {
  claim result[0] == '-' and result[1] is '0'..='9' and result[2] is '0'..='9'
  claim 10 * (result[1] - '0') + (result[2] - '0') == check_sum(body)

  var sum: u8 = 0
  for byte in body { sum = u8((Int(sum) * 10 + byte) % 97) }

  ['-', '0' + sum / 10, '0' + sum % 10]
}

spec fn check_sum(body: [u8]) -> Int {
  claim 0 <= result < 97

  last = body.last() else return 0
  (check_sum(body[..body.size - 1]) * 10 + last) % 97
}
