// The line that takes an item's id to other browsers, along with its text. It also says if there's
// none, or else copies of two revisions would each be given an id of their own.
import codec
import ../item { IdLine }
import ../item_id { ItemId }
import ../tag { Tag }
import ./mistake { Mistake }

// The line names the item's tag, so that a text can be the start of another item. That's in hex, or
// an artist would change it along with the heading.
pub fn id_line_text(tag: Tag, id: ItemId?) -> Text {
  "id {codec.hex(tag)}-{if id is some(given) { given[..] } else { "none" }}"
}

// Returns none if the line was written for another tag.
pub fn read_id_line(words: [Str], tag: Tag) -> IdLine? {
  damaged = Mistake { message: "This id is damaged. Copy the line just as Edit shows it." }
  ["id", word] = words else fail damaged
  (owner, some(given)) = word.cut('-') else fail damaged
  id = ItemId.of(given)
  if id is none and given != "none" { fail damaged }
  if owner == codec.hex(tag) { IdLine { id } } else { none }
}
