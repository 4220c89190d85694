// Artists in two browsers can give one tag to different items, so each new item also gets an id.
// It comes from the text that the item was first saved with, and no revision changes it.
import codec
import sha256
import ./outfit { Tag }
import ./mistake { Mistake }

// There are twelve million of these, such as K7Q2M. In a share code, the digit tells one from a
// tag, and the letter before it tells one from the check digits.
pub type ItemId = Text
  where it.size == 5
      and it[0] is 'A'..='Z'
      and it[1] is '0'..='9'
      and it.bytes.all(c => c is 'A'..='Z' | '0'..='9'), "must be an id such as K7Q2M"

const letters = "ABCDEFGHIJKLMNOPQRSTUVWXYZ"
const digits = "0123456789"

pub fn id_from(first_text: Str) -> ItemId {
  digest = sha256.sha256(first_text.trim())
  either = letters + digits
  var id = ""
  for at, choices in [letters, digits, either[..], either[..], either[..]] {
    id.push(choices[(digest.be32(4 * at) else panic("a digest has 32 bytes")) % choices.size])
  }

  ItemId.of(id) else panic("each character is of the kind that an id has there")
}

// Built-in items have no id, and nor does an item or a code from before there were ids. Their tags
// alone decide.
pub fn are_different(a: ItemId?, b: ItemId?) -> Bool { a is not none and b is not none and a != b }

// The line that takes an item's id to other browsers, along with its text. It also says if there's
// none, or else copies of two revisions would each be given an id of their own.
pub data IdLine { id: ItemId? }

// The line names the item's tag, so that a text can be the start of another item. That's in hex, or
// an artist would change it along with the heading.
pub fn id_line_text(tag: Tag, id: ItemId?) -> Text {
  "id {codec.hex(tag)}-{if id is some(given) { given[..] } else { "none" }}"
}

// Returns none if the line was written for another tag.
pub fn read_id_line(words: [Str], tag: Tag) -> IdLine? {
  damaged = Mistake { message: "This id is damaged. Copy the line just as Edit shows it." }
  ["id", word] = words else fail damaged
  (owner, some(given)) = word.cut('-') else fail damaged
  id = ItemId.of(given)
  if id is none and given != "none" { fail damaged }
  if owner == codec.hex(tag) { IdLine { id } } else { none }
}
