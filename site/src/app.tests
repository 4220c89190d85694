import test_tabs { css, open_tab, wait }
import ./examples
import ./page_tests/helpers/steps { code_on, drawn, first_path, is_behind, pick, wear_example }

with test_tabs

test "a hood tucks long hair and hides the ears, until it's taken off" {
  tab = open_tab("/")
  tucked = "M-38 80 Q-42 116 -24 130 H24 Q42 116 38 80Z"
  expect first_path(tab, "Long hair: back hair", "d") == tucked
  expect not drawn(tab).has("Body: ears")
  tab.click("Hood")
  expect first_path(tab, "Long hair: back hair", "d")?.starts_with("M-43 80 Q-56 130") == true
  expect drawn(tab).has("Body: ears") and not drawn(tab).has("Hood: hat")
}

test "hair that was changed under a helm shows when the helm comes off" {
  tab = open_tab("/")
  pick(tab, "Head", ["Plumed helm", "Spiky crop"])
  tab.click("Hair in rose")
  expect not drawn(tab).has("Spiky crop: hair") and not drawn(tab).has("Hood: hat")
  tab.click("Plumed helm")
  expect first_path(tab, "Spiky crop: hair", "fill") == "#e893a8ff"
}

test "a lantern takes both hands, and gives back the sword and the shield" {
  tab = open_tab("/")
  pick(tab, "Gear", ["Shield"])
  expect tab.count(css(".stowed")) == 2
  expect not drawn(tab).any(layer => layer.ends_with("prop"))
  tab.click("Free the left hand")
  expect drawn(tab).filter(layer => layer.ends_with("prop"))
    == ["Sword: right prop", "Shield: left prop"]
  expect first_path(tab, "Body: left arm", "d") == "M-26 141 Q-37 156 -43 184"
}

test "a cape passes between the tunic and the arms, and covers both from behind" {
  tab = open_tab("/")
  expect is_behind(tab, "Cape: cloak", "Body: torso")
  expect is_behind(tab, "Tunic: shirt", "Cape: drape")
  expect is_behind(tab, "Cape: drape", "Body: left arm")
  tab.click("Turn right")
  expect is_behind(tab, "Body: left arm", "Cape: drape")
  expect is_behind(tab, "Cape: drape", "Body: right arm")
  tab.click("Back")
  expect is_behind(tab, "Body: left arm", "Cape: cloak") and not drawn(tab).has("Body: face")
  tab.click("Front")
  tab.click("Turn left")
  expect tab.attribute(css(".figure"), "aria-label") == "The figure, facing left"
}

test "the skin can be changed" {
  tab = open_tab("/")
  tab.click("Skin in goblin")
  expect first_path(tab, "Body: head", "fill") == "#a3c47cff"
}

test "the layer list gives the drawing order, and says what's swapped and put away" {
  tab = open_tab("/")
  back_to_front: List<Text> = [
    "Cape: cloak", "Hood: hat back", "Long hair: back hair", "Body: legs", "Body: torso",
    "Trousers: trousers", "Tall boots: shoes", "Tunic: shirt", "Belt and pouch: belt",
    "Cape: drape", "Body: right arm", "Body: left arm", "Tunic: right sleeve", "Tunic: left sleeve",
    "Great lantern: carried", "Body: right hand", "Body: left hand", "Hood: mantle", "Body: head",
    "Body: face", "Long hair: hair", "Hood: hat",
  ]
  expect drawn(tab) == back_to_front
  expect tab.texts(css(".layers .name")).reversed() == back_to_front
  expect tab.texts(css(".layers .place"))[..2] == ["22", "21"]
  expect tab.texts(css(".layers .badge")).join(" ") == "tucked {"carrying ".repeat(6)}tucked"
  expect tab.texts(css(".put-away span"))
    == ["Body: ears", "hidden by Hood", "Sword", "stowed for Great lantern"]
}

test "pointing at a row picks out its layer" {
  tab = open_tab("/")
  tab.hover(css(".layers .name", text: "Cape: drape"))
  expect tab.attribute(css(".cel:not(.faded)"), "aria-label") == "Cape: drape"
  tab.hover("Turn left")
  expect tab.count(css(".faded")) == 0
}

test "the keyboard can find out which item swapped a layer" {
  set_time_limit(120s)
  tab = open_tab("/")
  tab.press_in(css(".layers li:first-child"), "tab")
  wait(1s)
  expect tab.screen().contains("Swapped by Hood")
}

test "whatever has a tooltip can take the focus" {
  tab = open_tab("/")
  wear_example(tab, examples.all[each(0..examples.all.size)].name)
  expect tab.count(css("[data-tip]")) > 0
  expect tab.count(css("[data-tip]:not(button):not([tabindex='0'])")) == 0
}

test "each example shows what the menu says it does" {
  tab = open_tab("/")
  for name in ["Knight", "Wizard", "Pirate", "Lamplighter"] {
    wear_example(tab, name)
    expect code_on(tab) == examples.all.first_where(example => example.name == name)?.code
    expect tab.count(css(".verdict.fits")) == 1
  }

  wear_example(tab, "Acolyte")
  expect tab.texts(css(".verdict")) == ["0 contradictions, 3 missing alternates"]
  wear_example(tab, "Ranger")
  expect tab.count(css(".problem p")) == 2
  wear_example(tab, "Herald")
  expect tab.count(css(".problem p")) == 3
  wear_example(tab, "Take everything off")
  expect drawn(tab).size == 9 and drawn(tab).all(layer => layer.starts_with("Body"))
}

test "keys turn the figure and undo a surprise, but not while typing" {
  tab = open_tab("/")
  before = code_on(tab)
  for key in ["e", "e", "q", "r"] { tab.press(key) }
  expect tab.attribute("Right", "aria-pressed") == "true" and code_on(tab) != before
  tab.press("control+z")
  tab.press_in("Paste a share code", "r")
  expect code_on(tab) == before
}

test "the page fits a phone" {
  set_time_limit(120s)
  tab = open_tab("/")
  tab.resize(360, 740)
  wear_example(tab, "Acolyte")
  expect not tab.overflows_horizontally(css("html"))
}

test "clicking at random never breaks the page" {
  set_time_limit(180s)
  tab = open_tab("/")
  tab.run_random_steps(60)
  tab.reload()
  expect code_on(tab).starts_with("SKIN")
}

test "spreading lays the layers out in numbered rows" {
  set_time_limit(120s)
  tab = open_tab("/")
  wear_example(tab, "Take everything off")
  tab.click("Spread the layers")
  expect tab.texts(css(".cel text")).join("") == "123456789"

  // The second of nine is in the middle of the top row.
  expect tab.attribute(css(".cel:nth-of-type(2)"), "style")?.contains("translate(0px, -8px)")
    == true
}

test "each small picture faces its own way" {
  tab = open_tab("/")
  hood = "g:last-child > path:first-child"
  expect tab.attribute(css("[aria-label=Right] {hood}"), "transform") == "matrix(1 0 0 1 0 0)"
  expect tab.attribute(css("[aria-label=Left] {hood}"), "transform") == "matrix(-1 0 0 1 0 0)"
}
