// The items that can be worn. Nothing here removes a tag, or changes its slot or its id, and that's
// all that a share code depends on.
import ./item { Item }
import ./item_id { ItemId }
import ./outfit { Outfit }
import ./rig { Slot }
import ./tag { Tag }

pub type Wardrobe { pub readonly items: Map<Tag, Frozen<Item>> }
  claim every tag, item in @items { item.tag == tag }

pub data SlotIsFixed { slot: Slot }

pub fn Wardrobe.new() -> Wardrobe { Wardrobe { items: Map() } }

pub fn Wardrobe.slot_of(self, tag: Tag) -> Slot? { @items.get(tag)?.slot }

pub fn Wardrobe.id_of(self, tag: Tag) -> ItemId? { (try @items.get(tag)).id }

pub fn Wardrobe.item_in(self, outfit: Outfit, slot: Slot) -> Frozen<Item>? {
  @items.get((try outfit.worn.get(slot)).tag)
}

pub fn Wardrobe.stowed_in(self, outfit: Outfit) -> List<Frozen<Item>> {
  Slot.all.filter(slot => outfit.is_stowed(slot)).filter_map(slot => @item_in(outfit, slot))
}

pub spec fn Wardrobe.grew_from(self, earlier: Wardrobe) -> Bool {
  every tag, _ in earlier.items {
    @slot_of(tag) == earlier.slot_of(tag) and @id_of(tag) == earlier.id_of(tag)
  }
}

pub spec fn Wardrobe.holds(self, item: Item) -> Bool {
  identical(@items.get(item.tag), some(Frozen.of(item)))
}

pub spec fn Wardrobe.differs_just_in(self, tag: Tag, earlier: Wardrobe) -> Bool {
  every other: Tag {
    other == tag or identical(@items.get(other), earlier.items.get(other))
  }
}

// Whether all that the outfit wears comes from this wardrobe, and is in its proper slot.
pub spec fn Wardrobe.supplies(self, outfit: Outfit) -> Bool {
  every slot, worn in outfit.worn { @slot_of(worn.tag) == slot }
}

// Adds an item, or revises the one that has its tag.
pub fn Wardrobe.put(edit self, take item: Item) {
  proved require not @items.has(item.tag) or @id_of(item.tag) == item.id
  claim @grew_from(old self)
  claim fails == ((old self).slot_of(item.tag) is some(slot) and slot != item.slot)
  claim if fails { identical(self, old self) } else { @slot_of(item.tag) == item.slot }
  claim @differs_just_in(item.tag, old self) and (fails or @holds(item))

  tag = copy item.tag
  if @slot_of(tag) is some(slot) and slot != item.slot { fail SlotIsFixed { slot } }
  @items[tag] = Frozen.of(item)
}

test "an item can be revised, but not moved to another slot" {
  var wardrobe = Wardrobe()
  hood = Item { tag: "HOOD", name: "Hood", slot: :head, dye: :moss }
  wardrobe.put(hood)
  wardrobe.put(Item { ..hood, name: "Cowl" })
  expect wardrobe.put(Item { ..hood, slot: :neck }) fails SlotIsFixed { slot: :head }
  expect wardrobe.items.values().map(item => item.name) == ["Cowl"]
}
