// An item is some layers of art, and what it asks of the layers around it.
import json { Json }
import ./dyes { Dye }
import ./item_id { ItemId }
import ./rig { Facing, Part, Slot }
import ./tag { Tag }

pub type Paint = dye | dark | light | skin | ink | white | metal | brass | wood | blush | glow

// A fill and a tube have an outline. A tint and a line don't.
pub type Brush = fill | tint | tube(width: Int) | line(width: Int)

// `path` is SVG path data, with x = 0 down the middle of the figure.
pub data Shape { paint: Paint, brush: Brush, path: Text, is_mirrored: Bool }

// One version of a layer, such as its plain or its tucked one. An alternate with no entry for a
// facing hasn't been drawn from there yet, and one with an empty list shows nothing on purpose.
pub data Art { views: Map<Facing, List<Shape>> = Map() }

pub fn Art.has_shapes(self, facing: Facing) -> Bool {
  @views.get(facing) is some(shapes) and not shapes.is_empty()
}

pub data Layer { part: Part, plain: Frozen<Art>, alternates: Map<Text, Frozen<Art>> = Map() }

pub fn Layer.has_any_art(self, facing: Facing) -> Bool {
  @plain.has_shapes(facing) or @alternates.any((_, art) => art.has_shapes(facing))
}

pub type Relation = over | under
pub Relation is Json

// In these facings, every layer that's a `part` goes over or under every layer that's an `other`.
pub data Rule { part: Part, relation: Relation, others: List<Part>, facings: List<Facing> }
pub Rule is Json

pub data BadLine { number: Size, message: Text }

// An `id` line can also say that the item has none.
pub data IdLine { id: ItemId? }

pub data Item {
  key tag: Tag,
  name: Text,
  slot: Slot,
  dye: Dye,
  layers: List<Layer> = [],
  hides: List<Part> = [],
  // For each part, the alternate that other items have to show.
  swaps: Map<Part, Text> = Map(),
  rules: List<Rule> = [],
  // The tags in its own `never with` lines. Other items' lines may name it too.
  never_with: List<Tag> = [],
  // A retired item is no longer offered, but old share codes can still put it on.
  is_retired: Bool = false,
  // The workshop settles this when the item is first saved. It's kept beside the text.
  id: ItemId? = none,
  // What its text says of its id, if anything.
  id_line: IdLine? = none,
  // Its first broken path. The workshop refuses one, but an item that was saved with one still
  // reads.
  broken_path: BadLine? = none,
  // The text that it was read from.
  source: Text = "",
}
