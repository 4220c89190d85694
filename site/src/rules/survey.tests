import ./findings { facings_in_words }
import ./item { Rule }
import ./rig { Facing, Part }
import ./samples { hair_swapper, long_hair, sample }

fn misfits_of(items: [Item], rulebook: Rulebook = Rulebook {}) -> List<Text> {
  var wardrobe = Wardrobe()
  for item in items { wardrobe.put(item) }
  survey_wardrobe(Frozen.of(sample("BODY", :top, [:torso])), wardrobe, rulebook)
    .map(it => "{it.names.join(" + ")}: {facings_in_words(it.problem.facings)}")
}

fn hood() -> Item { hair_swapper("HOOD", :head, "tucked") }

test "an item that doesn't fit the bare body is listed once, by itself" {
  var corset = sample("CORS", :armor, [])
  corset.swaps[:torso] = "cinched"
  expect misfits_of([]).is_empty()
  expect misfits_of([long_hair(), corset]) == ["CORS: all directions"]
}

test "a pair is tried wherever its items are in the wardrobe" {
  sack = sample("SACK", :back, [:pack])
  expect misfits_of([long_hair(), sack, hood()]) == ["LONG + HOOD: right, back, left"]
  expect misfits_of([sack, hood(), long_hair()]) == ["HOOD + LONG: right, back, left"]
}

test "retired items aren't tried, and nor are two for one slot" {
  expect misfits_of([long_hair(), Item { ..hood(), is_retired: true }]).is_empty()
  expect misfits_of([long_hair(), Item { ..hood(), slot: :hair }]).is_empty()
}

test "the artist's own rules are tried too" {
  over = Rule { part: :pack, relation: :over, others: [:torso], facings: Facing.all }
  rulebook = Rulebook { added: [over, Rule { ..over, relation: :under, facings: [:left] }] }
  expect misfits_of([sample("SACK", :back, [:pack])], rulebook) == ["SACK: left"]
}

test "a loop isn't listed again for a pair that comes upon it at another rule" {
  var gear = sample("GEAR", :armor, [:vest, :belt, :pack]), hair = sample("HAIR", :hair, [])
  for (part, other) in [(Part.vest, Part.belt), (:belt, :pack), (:pack, :vest)] {
    gear.rules.push(Rule { part, relation: :over, others: [other], facings: Facing.all })
  }

  hair.rules = [Rule { part: :belt, relation: :over, others: [:vest], facings: Facing.all }]
  expect misfits_of([gear, hair]) == ["GEAR: all directions", "GEAR + HAIR: all directions"]
}
