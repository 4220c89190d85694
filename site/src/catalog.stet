// The body and the items that come with the page.
import ./rules/item { Item }
import ./rules/reading/item_text { read_item, read_items }
import ./rules/wardrobe { Wardrobe }

const body_text: Str = embed "wardrobe/body.txt"
const hair_text: Str = embed "wardrobe/hair.txt"
const headwear_text: Str = embed "wardrobe/headwear.txt"
const clothes_text: Str = embed "wardrobe/clothes.txt"
const extras_text: Str = embed "wardrobe/extras.txt"
const gear_text: Str = embed "wardrobe/gear.txt"

pub fn body() -> Frozen<Item> {
  Frozen.of(read_item(body_text) catch bad { panic("the body, line {bad.number}: {bad.message}") })
}

pub fn stock() -> Wardrobe {
  var wardrobe = Wardrobe()
  for text in [hair_text, headwear_text, clothes_text, extras_text, gear_text] {
    items = read_items(text) catch bad { panic("line {bad.number} of an item: {bad.message}") }
    for item in take items {
      if wardrobe.items.has(item.tag) { panic("two items have the same tag") }
      wardrobe.put(item) catch _ { panic("a new tag can have any slot") }
    }
  }

  wardrobe
}
