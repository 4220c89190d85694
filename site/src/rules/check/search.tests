import ../item { Art, Layer, Rule }
import ../problems/wording { facings_in_words, step_sentence }
import ../rig { Slot }
import ../samples { hair_swapper, hood, layering, long_hair, sample, sample_art }
import ../tag { Tag }
import ./results { CheckResults }
import ./small_worlds { World, random_world, with_one_off, world_of }

pub fn rows_in(world: World) -> List<WardrobeProblem> {
  var search = CheckSearch(world.body, world.wardrobe, world.rulebook), results = CheckResults()
  while not results.is_complete { results.add(search.advance()) }
  results.problems()
}

fn rows_of(items: [Item], rulebook: Rulebook = Rulebook {}) -> List<Text> {
  rows_in(world_of(items, rulebook: rulebook)).map(problem => {
    tags = problem.sample.outfit.listed().map(worn => worn.tag)
    "{tags.join(" + ")}: {facings_in_words(problem.facings)}"
  })
}

test "an item that doesn't fit the bare body is listed once, by itself" {
  var corset = sample("CORS", :armor, [])
  corset.swaps[:torso] = "cinched"
  expect rows_of([]).is_empty()
  expect rows_of([long_hair(), corset]) == ["CORS: all directions"]
}

test "two items are tried together wherever they are in the wardrobe" {
  sack = sample("SACK", :back, [:pack])
  expect rows_of([long_hair(), sack, hood()]) == ["LONG + HOOD: right, back, left"]
  expect rows_of([sack, hood(), long_hair()]) == ["LONG + HOOD: right, back, left"]
}

test "retired items aren't tried, and nor are two for one slot" {
  expect rows_of([long_hair(), Item { ..hood(), is_retired: true }]).is_empty()
  expect rows_of([long_hair(), Item { ..hood(), slot: :hair }]).is_empty()
}

test "the artist's own rules are tried too" {
  over = Rule { part: :pack, relation: :over, others: [:torso], facings: Facing.all }
  rulebook = Rulebook { added: [over, Rule { ..over, relation: :under, facings: [:left] }] }
  expect rows_of([sample("SACK", :back, [:pack])], rulebook) == ["SACK: left"]
}

test "a loop isn't listed again for two items that come upon it at another rule" {
  var gear = sample("GEAR", :armor, [:vest, :belt, :pack]), hair = sample("HAIR", :hair, [])
  for (part, other) in [(Part.vest, Part.belt), (:belt, :pack), (:pack, :vest)] {
    gear.rules.push(Rule { part, relation: :over, others: [other], facings: Facing.all })
  }

  hair.rules = [Rule { part: :belt, relation: :over, others: [:vest], facings: Facing.all }]
  expect rows_of([gear, hair]) == ["HAIR + GEAR: all directions", "GEAR: all directions"]
}

fn seen_from(facings: [Facing], tag: Tag, slot: Slot, part: Part) -> Item {
  Item { ..sample(tag, slot, []), layers: [Layer { part, plain: sample_art("plain", facings) }] }
}

test "a loop has one row, though a different item supplies its layer from each direction" {
  rulebook = Rulebook { added: [layering(:pack, :torso), layering(:torso, :pack)] }
  items = [seen_from([:back], "SACK", :back, :pack), seen_from([:left], "DRUM", :back, :pack)]
  expect rows_of(items, rulebook: rulebook) == ["SACK: back, left"]
}

test "a loop gains a direction even where other rows have all of its sentences from there" {
  (over, under) = (layering(:pack, :torso), layering(:torso, :pack))
  items = [
    Item { ..sample("AAAA", :hair, []), rules: [Rule { ..over, facings: [:back] }] },
    Item { ..sample("BBBB", :head, []), rules: [Rule { ..under, facings: [:back] }] },
    Item { ..sample("OVER", :face, []), rules: [over] },
    Item { ..sample("UNDR", :neck, []), rules: [under] },
    seen_from([:front], "DRUM", :back, :pack),
    seen_from([:back], "SACK", :back, :pack),
  ]
  expect rows_of(items)[0] == "OVER + UNDR + DRUM: front, back"
}

test "two rules that say the same thing from different directions make one row" {
  over = layering(:pack, :torso)
  added = [
    Rule { ..over, facings: [:front] },
    Rule { ..over, facings: [:back] },
    layering(:torso, :pack),
  ]
  expect rows_of([sample("SACK", :back, [:pack])], rulebook: Rulebook { added })
    == ["SACK: front, back"]
}

test "a loop is found where a dispute brings back a layer that a swap took away" {
  var hair = long_hair(), cap = hood()
  hair.layers[0].alternates["tucked"] = Frozen.of(Art { views: Map.of(Facing.all, it => (it, [])) })
  hair.layers[0].alternates["pinned"] = sample_art("pinned", Facing.all)
  cap.rules = [layering(:back_hair, :torso), layering(:torso, :back_hair)]
  expect rows_of([hair, cap]).is_empty()
  expect rows_of([hair, cap, hair_swapper("RUFF", :neck, "pinned")]).size == 2
}

test "an item that a swap takes out of a loop doesn't stand for one that it leaves in" {
  var bun = long_hair(), cap = hood()
  bun.layers[0].alternates["tucked"] = Frozen.of(Art { views: Map.of(Facing.all, it => (it, [])) })
  cap.rules = [layering(:back_hair, :torso), layering(:torso, :back_hair)]
  mane = sample("MANE", :hair, [:back_hair])
  expect rows_of([bun, mane, cap]) == ["MANE + HOOD: all directions", "MANE + HOOD: all directions"]
}

test "a loop is left out just when each item that could supply its layer is in a pair" {
  cap = Item {
    ..sample("CAPS", :head, []),
    rules: [layering(:pack, :torso), layering(:torso, :pack)],
  }

  (sack, drum) = (sample("SACK", :back, [:pack]), sample("DRUM", :back, [:pack]))
  picky = Item { ..cap, never_with: ["SACK"] }
  expect rows_of([cap, sack, drum]) == ["CAPS + SACK: all directions"]
  expect rows_of([picky, sack, drum]) == ["CAPS + DRUM: all directions"]
  expect rows_of([picky, sack, Item { ..drum, never_with: ["CAPS"] }]).is_empty()
}

test "a line that has the body's tag leaves nothing out" {
  var corset = Item { ..sample("CORS", :armor, [:vest]), never_with: ["BODY"] }
  corset.swaps[:torso] = "cinched"
  corset.rules = [layering(:vest, :torso), layering(:torso, :vest)]
  expect rows_of([corset]) == ["CORS: all directions", "CORS: all directions"]
}

// A card's sentences, in an order that doesn't depend on where it starts.
fn cards(world: World, outfit: Outfit) -> List<(List<Text>, Facing)> {
  world.stacks(outfit)
    .flat_map(stack => stack.loops.map(steps => (steps.map(step_sentence).sorted(), stack.facing)))
}

test "the loops' rows are real, and have all that any outfit's cards say" {
  world = random_world(u64(each(0..2000)))
  shown = Set.of(world.outfits().flat_map(outfit => cards(world, outfit)))
  problems = rows_in(world).filter(problem => problem.fault is :rule_loop(_))
  for (sentences, facing) in shown {
    for sentence in sentences {
      expect problems.any(it => it.fault.sentences().has(sentence) and it.facings.has(facing))
    }
  }

  expect Set.of(problems.map(it => it.fault.sentences().sorted())).size == problems.size
  for problem in problems {
    (sentences, outfit) = (problem.fault.sentences().sorted(), problem.sample.outfit)
    expect problem.facings.all(facing => shown.has((sentences, facing)))
    expect world.is_on_the_racks(outfit)
    expect cards(world, outfit).has((sentences, problem.sample.facing))
    expect cards(world, outfit).all(card => card.0 != sentences or problem.facings.has(card.1))
    for rest in with_one_off(outfit) { expect cards(world, rest).all(card => card.0 != sentences) }
  }
}

test "the list doesn't depend on the order in which the items were saved" {
  world = random_world(u64(each(0, 1000) + each(0..100)))
  var wardrobe = Wardrobe()
  for item in world.wardrobe.items.values().reversed() { wardrobe.put(item) }
  expect rows_in(World { ..world, wardrobe }) == rows_in(world)
}

test "a loop that's too hard to settle holds up no other, and leaves the check incomplete" {
  // No outfit closes this ring, since it has more parts than there are slots to supply them.
  ring = Part.all[6..17]
  var items = List<Item>()
  for slot in Slot.all[..10] {
    for part in ring {
      letters = [Int(slot), Int(part)].map(it => "{Char('A' + u8(it))}").join("")
      items.push(sample(Tag.of("XA{letters}") else panic("that's four capitals"), slot, [part]))
    }
  }

  added = List.filled_by(ring.size, at => layering(ring[at], ring[(at + 1) % ring.size]))
  sack = Item {
    ..sample("SACK", :back, [:pack]),
    rules: [layering(:pack, :torso), layering(:torso, :pack)],
  }

  world = world_of(items + [sack], rulebook: Rulebook { added })
  var search = CheckSearch(world.body, world.wardrobe, world.rulebook), results = CheckResults()
  results.add(search.advance())
  expect results.verdict()
    == "This check is incomplete. It had found 0 contradictions and 0 drawings to make when it stopped, and there may be more."
  for _ in 0..8 { results.add(search.advance()) }
  expect not results.is_complete and results.problems().map(it => it.facings) == [Facing.all]
}
