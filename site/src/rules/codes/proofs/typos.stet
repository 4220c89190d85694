// A small slip never turns one outfit's code into another's. `parse` accepts only what `spells`.
part of code_text

pub proof fn a_cut_code_is_no_code(code: [u8], choices: Choices, size: Size, other: Choices) {
  require spells(code, choices) and size < code.size
  claim not spells(code[..size], other)

  // A shorter code would have its check digits where this one has the first letter of a tag or an
  // id.
  count = other.groups.size
  if count < choices.groups.size {
    prove is_group_at(code, head_size + group_size * count, choices.groups[count])
  }
}

pub proof fn a_code_with_one_wrong_character_is_no_code(
  code: [u8],
  choices: Choices,
  typed: [u8],
  at: Size,
  other: Choices,
) {
  require spells(code, choices) and differs_just_at(code, typed, at)
  claim not spells(typed, other)

  end = code.size - check_size
  if spells(typed, other) {
    if at < end {
      // No two of the characters that codes use are 97 apart.
      a_code_is_tidy(code, choices)
      a_code_is_tidy(typed, other)
      one_wrong_character_changes_the_sum(code[..end], typed[..end], at)
    }
  }
}

spec fn differs_just_at(code: [u8], typed: [u8], at: Size) -> Bool {
  at < code.size
    and typed.size == code.size
    and every i in 0..code.size { (code[i] != typed[i]) == (i == at) }
}

proof fn one_wrong_character_changes_the_sum(body: [u8], typed: [u8], at: Size) {
  require differs_just_at(body, typed, at) and is_tidy(body) and is_tidy(typed)
  claim check_sum(body) != check_sum(typed)
  decreases body.size

  last = body.size - 1
  if at < last {
    one_wrong_character_changes_the_sum(body[..last], typed[..last], at)
    different_sums_stay_different(check_sum(body[..last]), check_sum(typed[..last]), body[last])
  }
}

proof fn different_sums_stay_different(a: Int, b: Int, byte: u8) {
  require 0 <= a < 97 and 0 <= b < 97 and a != b
  claim (a * 10 + byte) % 97 != (b * 10 + byte) % 97
}
