// An outfit's exports, as text, JSON and SVG.
import json
import test_tabs { open_tab }
import ../app
import ./helpers/steps { code_on, exported, pick, wear_example }

with test_tabs

test "the text has the code, the missing alternates and each direction's layers" {
  tab = open_tab("/")
  wear_example(tab, "Take everything off")
  pick(tab, "Head", ["Ponytail", "Hood"])
  sections = exported(tab, "Text, for the artist").split_text("\n\n").list().map(it => "{it}")
  expect sections.size == 7
  expect sections[0] == "Share code: {code_on(tab)}" and sections[1] == "Contradictions: none"
  expect sections[2]
    == "Missing alternates:\n  Ponytail: back hair, tucked, for Hood (right, back, left)"
  expect sections[5] == """
    Layers facing back, from back to front:
       1. Body: legs
       2. Body: torso
       3. Body: right arm
       4. Body: left arm
       5. Body: right hand
       6. Body: left hand
       7. Hood: mantle
       8. Body: head
       9. Ponytail: hair, tucked
      10. Ponytail: back hair, tucked (MISSING)
      11. Hood: hat
          Body: ears (hidden)
    """
}

test "the JSON gives no place to contradicted layers, and says how they were settled" {
  tab = open_tab("/")
  wear_example(tab, "Ranger")
  report = json.parse(exported(tab, "JSON, for the game"))
  expect report.at("share_code").text() == code_on(tab)
  expect report.at("contradictions").item(0).at("rules").item(1).text()
    == "Quiver puts pack over cloak."
  var unplaced = List<Text>()
  for layer in report.at("views").item(2).at("layers").items() {
    if layer.at("place").opt_int() is none {
      unplaced.push("{layer.at("tag").text()} {layer.at("status").text()}")
    }
  }

  expect unplaced == ["FURS contradicted", "QUIV contradicted"]

  tab.click("Switch off: Quiver puts pack over cloak.")
  settled = json.parse(exported(tab, "JSON, for the game"))
  expect settled.at("rules_switched_off").item(0).text()
    == "Quiver puts pack over cloak, facing back."
}

test "the picture has four figures, in the outfit's colors" {
  picture = exported(open_tab("/"), "SVG, from four sides")
  expect picture.starts_with("<svg xmlns") and picture.split_text("<g ").list().size == 5
  expect picture.contains(`fill="rgb(95,145,80)"`)
}

test "an export says what's stowed, which rules were added, and each layer's version and dye" {
  tab = open_tab("/")
  tab.click("Rules")
  tab.click("Add rule")
  expect exported(tab, "Text, for the artist")
    .contains("Rules added:\n  Your rule puts belt under shirt.\n\nStowed:\n  Sword\n")
  report = json.parse(exported(tab, "JSON, for the game"))
  hair = report.at("views").item(0).at("layers").item(2)
  expect ["tag", "part", "version", "dye"].map(name => hair.at(name).text()).join(" ")
    == "LONG back_hair tucked ginger"
}

test "the exported picture shows each problem from just the directions that have it" {
  tab = open_tab("/")
  pick(tab, "Head", ["Ponytail"])
  pick(tab, "Extras", ["Fur cloak"])
  pick(tab, "Gear", ["Quiver"])
  picture = exported(tab, "SVG, from four sides")
  figures = picture.split_text("<g ").list()[1..]
  expect figures.map(it => it.contains("rgb(255,43,214)")) == [false, true, true, true]
  expect figures.map(it => it.contains("rgb(229,36,46)")) == [false, false, true, false]

  // From the left, the art is the mirror image of what it is from the right.
  expect figures[1].contains("matrix(1 0 0 1 8 0)") and figures[3].contains("matrix(-1 0 0 1 -8 0)")
}
