// Small items for the rules' tests, whose shapes are just labels.
import ./item { Art, Item, Layer, Rule, Shape }
import ./layers/fitting { Piece }
import ./rig { Facing, Part, Slot }
import ./tag { Tag }

pub fn sample_art(label: Str, facings: [Facing]) -> Frozen<Art> {
  var art = Art {}
  for facing in facings {
    art.views[facing] = [Shape { paint: :dye, brush: :fill, path: label, is_mirrored: false }]
  }

  Frozen.of(art)
}

pub fn sample(tag: Tag, slot: Slot, parts: [Part]) -> Item {
  layers = parts.map(part => Layer { part, plain: sample_art("plain", Facing.all) })
  Item { tag, name: tag, slot, dye: :linen, layers }
}

// Its tucked version is drawn only from the front.
pub fn long_hair() -> Item {
  var hair = sample("LONG", :hair, [:back_hair])
  hair.layers[0].alternates["tucked"] = sample_art("tucked", [:front])
  hair
}

pub fn hair_swapper(tag: Tag, slot: Slot, alternate: Str) -> Item {
  var item = sample(tag, slot, [])
  item.swaps[:back_hair] = alternate
  item
}

pub fn hood() -> Item { hair_swapper("HOOD", :head, "tucked") }

pub fn layering(upper: Part, lower: Part) -> Rule {
  Rule { part: upper, relation: :over, others: [lower], facings: Facing.all }
}

pub fn pieces_of(items: [Item]) -> List<Piece> {
  items.map(item => Piece { item: Frozen.of(item), dye: item.dye })
}
