// The order in which layers are drawn.
import json
import test_tabs { BrowserTab, css, open_tab }
import ../app
import ./helpers/fixtures { all_well, bare }
import ./helpers/steps { drawn, exported, first_path, is_behind, pick }
import ./helpers/stored { plant_items }

with test_tabs

fn put_under(tab: BrowserTab, part: Str, other: Str, left_out: [Str] = []) {
  tab.click("Rules")
  tab.type("Part", part)
  tab.type("Other part", other)
  for facing in left_out { tab.click(facing) }
  tab.click("Add rule")
}

test "a cloak that goes over a pack stays under its own fur, wherever it's shown" {
  tab = open_tab("/#SKIN1-FURSC-PACK4-29")
  tab.click("Back")
  wanted: List<Text> = [
    "Backpack: pack", "Fur cloak: cloak", "Fur cloak: mantle", "Body: ears", "Body: head",
  ]
  expect drawn(tab)[6..] == wanted
  expect tab.texts(css(".layers .name")).reversed()[6..] == wanted
  expect tab.texts(css(".verdict")) == [all_well]

  expect exported(tab, "Text, for the artist")
    .contains("7. Backpack: pack\n   8. Fur cloak: cloak\n   9. Fur cloak: mantle\n")
  report = json.parse(exported(tab, "JSON, for the game"))
  mantle = report.at("views").item(2).at("layers").item(8)
  expect mantle.at("part").text() == "mantle" and mantle.at("place").opt_int() == 9

  from_behind = "{exported(tab, "SVG, from four sides").split_text("<g ").list()[3]}"
  starts = wanted[..3].filter_map(layer => from_behind.find_bytes(try first_path(tab, layer, "d")))
  expect starts.size == 3 and starts == starts.sorted()
}

test "from the other directions, nothing but the cloak moves for the pack" {
  tab = open_tab("/#SKIN1-FURSC-PACK4-29")
  wanted = [
    (
      "Front",
      "pack, cloak, legs, torso, strap, right arm, left arm, right hand, left hand, mantle, ears, head, face",
    ),
    (
      "Right",
      "left arm, left hand, pack, cloak, legs, torso, strap, right arm, right hand, mantle, head, face, ears",
    ),
    (
      "Left",
      "right arm, right hand, pack, cloak, legs, torso, strap, left arm, left hand, mantle, head, face, ears",
    ),
  ]
  for (facing, parts) in wanted {
    tab.click(facing)
    expect drawn(tab).map(label => "{label.cut_text(": ").1 else ""}").join(", ") == parts
  }
}

test "a head that goes over a beard stays under its face" {
  tab = open_tab("/#SKIN1-BERDA-35")
  put_under(tab, "beard", "head")
  expect drawn(tab)[7..] == ["Long beard: beard", "Body: head", "Body: face"]
  expect tab.texts(css(".verdict")) == [all_well]
}

test "a chain of rules can turn an item's layers round, and that's no contradiction" {
  tab = open_tab("/#SKIN1-FURSC-PACK4-29")
  put_under(tab, "mantle", "pack", left_out: ["front", "right", "left"])
  tab.click("Back")
  expect drawn(tab)[6..9] == ["Fur cloak: mantle", "Backpack: pack", "Fur cloak: cloak"]
  expect tab.texts(css(".verdict")) == [all_well]
}

test "an item's own rule can turn its layers round" {
  tab = open_tab("/#SKIN1-PONY7-67")
  tab.click("Back")
  expect drawn(tab)[8..] == ["Ponytail: hair", "Ponytail: back hair"]
  expect tab.texts(css(".verdict")) == [all_well]
}

test "a contradiction doesn't spread to an item's other layers" {
  tab = open_tab("/#SKIN1-FURSC-QUIVB-04")
  expect tab.texts(css(".verdict")) == ["1 contradiction, 0 missing alternates"]
  expect tab.texts(css(".problem header button")) == ["back"]
  expect tab.texts(css(".problem p"))
    == ["Fur cloak puts cloak over pack.", "Quiver puts pack over cloak."]
  tab.click("Back")
  expect drawn(tab)[6..9] == ["Fur cloak: cloak", "Fur cloak: mantle", "Quiver: pack"]
  expect tab.texts(css(".layers .place")).reversed()[6..9] == ["?", "8", "?"]
}

const war_paint =
  "item XPNT War paint\nslot face\ndye crimson\nlayer head\nall: dye tint box -30 85 60 12"

const stockings =
  "item XSTK Stockings\nslot feet\ndye crimson\nlayer legs\nall: pair dye tube 14 M-12 215 L-13 250"

test "war paint and stockings lie on the skin, wherever they're shown" {
  tab = open_tab("/#{bare}")
  plant_items(tab, [war_paint, stockings])
  pick(tab, "Head", ["War paint"])
  pick(tab, "Clothes", ["Stockings"])
  expect drawn(tab)[..3] == ["Body: legs", "Stockings: legs", "Body: torso"]
  expect drawn(tab)[8..] == ["Body: head", "War paint: head", "Body: face"]
  expect tab.texts(css(".layers .name")).reversed() == drawn(tab)
  expect tab.texts(css(".verdict")) == [all_well]

  expect exported(tab, "Text, for the artist").contains("1. Body: legs\n   2. Stockings: legs\n")
  front = json.parse(exported(tab, "JSON, for the game")).at("views").item(0).at("layers")
  expect front.item(8).at("tag").text() == "BODY" and front.item(9).at("tag").text() == "XPNT"
  from_the_front = "{exported(tab, "SVG, from four sides").split_text("<g ").list()[1]}"
  starts =
    drawn(tab)[8..].filter_map(layer => from_the_front.find_bytes(try first_path(tab, layer, "d")))
  expect starts.size == 3 and starts == starts.sorted()

  tab.click("Back")
  expect drawn(tab)[7..] == ["Body: ears", "Body: head", "War paint: head"]
}

test "two items' layers of one part go by slot, and a hidden item still hides" {
  tab = open_tab("/#SKIN1-HOOD3-FURSC-19")
  expect drawn(tab)[8..10] == ["Hood: mantle", "Fur cloak: mantle"]
  tab.visit("/#SKIN1-PLATA-PNCH1-WING9-21")
  expect tab.texts(css(".put-away .name")) == ["Poncho: drape", "Plate armor: shoulders"]
}

test "a cape passes between the tunic and the arms, and covers both from behind" {
  tab = open_tab("/")
  expect is_behind(tab, "Cape: cloak", "Body: torso")
  expect is_behind(tab, "Tunic: shirt", "Cape: drape")
  expect is_behind(tab, "Cape: drape", "Body: left arm")
  tab.click("Turn right")
  expect is_behind(tab, "Body: left arm", "Cape: drape")
  expect is_behind(tab, "Cape: drape", "Body: right arm")
  tab.click("Back")
  expect is_behind(tab, "Body: left arm", "Cape: cloak") and not drawn(tab).has("Body: face")
  tab.click("Front")
  tab.click("Turn left")
  expect tab.attribute(css(".figure"), "aria-label") == "The figure, facing left"
}
