// Wardrobes that are small enough to try every outfit of, which is the slow and obvious way to do
// what Check wardrobe does. This goes by what the page would show, and shares nothing with the
// check.
import random
import ../item { Art, Item, Layer, Relation, Rule }
import ../layers/figure { Stack, dress }
import ../layers/rulebook { RuleId, Rulebook }
import ../outfit { Outfit, Worn }
import ../rig { Facing, Part, Slot }
import ../samples { sample, sample_art }
import ../tag { Tag }
import ../wardrobe { Wardrobe }

pub data World { body: Frozen<Item>, wardrobe: Wardrobe, rulebook: Rulebook = Rulebook {} }

pub fn world_of(items: [Item], rulebook: Rulebook = Rulebook {}) -> World {
  var wardrobe = Wardrobe()
  for item in items { wardrobe.put(item) }
  World { body: Frozen.of(sample("BODY", :top, [:torso])), wardrobe, rulebook }
}

// This has the outfits in which something is stowed too.
pub fn World.outfits(self) -> List<Outfit> {
  var outfits: List<Outfit> = [Outfit {}]
  for _, item in @wardrobe.items {
    if item.is_retired { continue }
    for at in 0..outfits.size {
      if outfits[at].worn.has(item.slot) { continue }
      var outfit = outfits[at]
      outfit.put_on(item.slot, Worn { tag: item.tag, dye: item.dye })
      if not @has_pair(outfit) { outfits.push(outfit) }
    }
  }

  outfits
}

fn World.has_pair(self, outfit: Outfit) -> Bool {
  tags = outfit.worn.values().map(worn => worn.tag)
  tags.any(tag => @wardrobe.items[tag].never_with.any(other => tags.has(other)))
}

pub fn World.stacks(self, outfit: Outfit) -> List<Stack> {
  dress(@body, outfit, @wardrobe, @rulebook).stacks()
}

pub fn World.is_on_the_racks(self, outfit: Outfit) -> Bool {
  outfit.worn.all((slot, worn) => {
    @wardrobe.items.get(worn.tag) is some(item) and item.slot == slot and not item.is_retired
  }) and not @has_pair(outfit)
}

pub fn with_one_off(outfit: Outfit) -> List<Outfit> {
  outfit.worn.keys().map(slot => {
    var rest = outfit
    rest.take_off(slot)
    rest
  })
}

const slots: List<Slot> = [:top, :head, :neck, :waist, :both_hands, :right_hand, :left_hand]
const all_parts: List<Part> = [:torso, :vest, :belt, :pendant, :hat, :hair]
const alternates: List<Text> = ["tucked", "pinned", "lit"]

// An item's name is its tag. From seed 1000 on, some items are never worn together.
pub fn random_world(seed: u64) -> World {
  world = if seed % 4 == 3 { knotty_world(seed) } else { varied_world(seed) }
  if seed < 1000 { world } else { with_pairs(world, seed) }
}

// A line may also name the body, or a tag that no item has.
fn with_pairs(take world: World, seed: u64) -> World {
  var rng = random.new(seed + 1)
  percent = 4 + 8 * rng.below(3)
  tags: List<Tag> = world.wardrobe.items.keys() + ["BODY", "XNON"]
  for item in world.wardrobe.items.values() {
    var never_with = List<Tag>()
    for tag in tags {
      if tag != item.tag and rng.below(100) < percent { never_with.push(tag) }
    }

    world.wardrobe.put(Item { ..item, never_with })
  }

  world
}

fn tag_for(number: Int) -> Tag {
  Tag.of("XAA{Char('A' + u8(number))}") else panic("that's four capitals")
}

// Many rules compete for few slots, so most ways to a loop are dead ends.
fn knotty_world(seed: u64) -> World {
  var dice = Dice { rng: random.new(seed), parts: all_parts, swappiness: 0 }
  var items = List<Item>()
  for number in 0..12 {
    var item = sample(tag_for(number), slots[dice.rng.below(4)], [all_parts[dice.rng.below(6)]])
    item.rules = [Rule { ..dice.rule(), facings: [:front] }]
    if dice.chance(20) { item.hides = [all_parts[dice.rng.below(6)]] }
    items.push(item)
  }

  World {
    ..world_of(items, rulebook: Rulebook { added: [dice.rule()] }),
    body: Frozen.of(sample("BODY", :top, all_parts[..dice.rng.below(6)])),
  }
}

// Some items are copies of others, exactly or but for one thing.
fn varied_world(seed: u64) -> World {
  var dice = Dice { rng: random.new(seed), parts: [], swappiness: 0 }
  dice.parts = all_parts[..2 + dice.rng.below(5)]
  dice.swappiness = 10 + 20 * dice.rng.below(3)
  var items = List<Item>()
  for number in 0..4 + dice.rng.below(5) {
    tag = tag_for(number)
    var item = dice.item(tag)
    if number > 0 and dice.chance(35) {
      fresh = replace(edit item, Item { ..items[dice.rng.below(number)], tag, name: tag })
      match dice.rng.below(6) {
        0 => item.layers = fresh.layers
        1 => item.hides = fresh.hides
        2 => item.swaps = fresh.swaps
        3 => item.rules = fresh.rules
        4 => item.slot = fresh.slot
        else => {}
      }
    }

    items.push(item)
  }

  var body = dice.item("BODY")
  if dice.chance(85) { (body.hides, body.swaps) = ([], Map()) }
  var rulebook = Rulebook {}
  for _ in 0..dice.rng.below(3) { rulebook.add(dice.rule()) }
  for rule in copy rulebook.added {
    if dice.chance(10) { rulebook.switch(RuleId { owner: none, rule }, false) }
  }

  for item in items + [body] {
    for rule in item.rules {
      if dice.chance(10) { rulebook.switch(RuleId { owner: item.tag, rule }, false) }
    }
  }

  World { ..world_of(items, rulebook: rulebook), body: Frozen.of(body) }
}

data Dice { rng: random.Rng, parts: List<Part>, swappiness: Int }

fn Dice.chance(edit self, percent: Int) -> Bool { @rng.below(100) < percent }

fn Dice.item(edit self, tag: Tag) -> Item {
  var item = sample(tag, slots[@rng.below(slots.size)], [])
  for part in copy @parts {
    if @chance(35) {
      var layer = Layer { part, plain: @art(70) }
      for alternate in alternates {
        if @chance(50) { layer.alternates[alternate] = @art(40) }
      }

      item.layers.push(layer)
    }

    if @chance(8) { item.hides.push(part) }
    if @chance(@swappiness) { item.swaps[part] = alternates[@rng.below(alternates.size)] }
  }

  for _ in 0..@rng.below(3) {
    rule = @rule()
    if not item.rules.has(rule) { item.rules.push(rule) }
  }

  item.is_retired = @chance(8)
  item
}

// Each direction has a shape, or "nothing", or hasn't been drawn.
fn Dice.art(edit self, percent: Int) -> Frozen<Art> {
  var art = Art {}
  for facing in Facing.all {
    if @chance(percent) {
      art.views[facing] = sample_art("", [facing]).views[facing]
    } else if @chance(60) {
      art.views[facing] = []
    }
  }

  Frozen.of(art)
}

fn Dice.rule(edit self) -> Rule {
  var parts = copy @parts
  @rng.shuffle(edit parts)
  others = parts[1..if parts.size > 2 and @chance(25) { 3 } else { 2 }]
  var facings: List<Facing> = Facing.all
  if @chance(35) { facings = [Facing.all[@rng.below(4)]] }
  Rule { part: parts[0], relation: Relation.all[@rng.below(2)], others, facings }
}
