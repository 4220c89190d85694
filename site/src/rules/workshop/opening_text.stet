// The text that the workshop opens with, for New item and for Edit.
import ../item { Item }
import ../reading/id_line { id_line_text }
import ../reading/text_line { keyword_of }
import ../tag { is_artists_tag }

pub fn starter_text(tag: Str) -> Text {
  """
    item {tag} Toadstool cap
    slot head
    dye crimson
    swap hair for flattened
    layer hat_back
      front: white oval 0 72 60 14
    layer hat
      all: dye M-62 72 C-60 0 60 0 62 72 Q0 64 -62 72Z
      all: white tint oval 0 36 11 8
      all: pair white tint oval -34 52 8 7
    """
}

// The id goes last, so that the artist's lines keep their numbers.
pub fn text_to_edit(item: Item) -> Text {
  if not is_artists_tag(item.tag) { return item.source }
  lines = item.source.lines().filter(line => keyword_of(line) != "id")
  "{lines.join("\n")}\n{id_line_text(item.tag, item.id)}"
}
