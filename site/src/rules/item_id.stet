// Artists in two browsers can give one tag to different items, so each new item also gets an id.
// It comes from the text that the item was first saved with, and no revision changes it.
import sha256

// There are twelve million of these, such as K7Q2M. In a share code, the digit tells one from a
// tag, and the letter before it tells one from the check digits.
pub type ItemId = Text
  where it.size == 5
      and it[0] is 'A'..='Z'
      and it[1] is '0'..='9'
      and it.bytes.all(c => c is 'A'..='Z' | '0'..='9'), "must be an id such as K7Q2M"

const letters = "ABCDEFGHIJKLMNOPQRSTUVWXYZ"
const digits = "0123456789"

pub fn id_from(first_text: Str) -> ItemId {
  digest = sha256.sha256(first_text.trim())
  either = letters + digits
  var id = ""
  for at, choices in [letters, digits, either[..], either[..], either[..]] {
    id.push(choices[(digest.be32(4 * at) else panic("a digest has 32 bytes")) % choices.size])
  }

  ItemId.of(id) else panic("each character is of the kind that an id has there")
}

// Built-in items have no id, and nor does an item or a code from before there were ids. Their tags
// alone decide.
pub fn are_different(a: ItemId?, b: ItemId?) -> Bool { a is not none and b is not none and a != b }
