// Putting items on and taking them off.
import test_tabs { css, open_tab }
import ../app
import ../examples
import ./helpers/steps { code_on, drawn, first_path, pick, wear_example }

with test_tabs

test "a hood tucks long hair and hides the ears, until it's taken off" {
  tab = open_tab("/")
  tucked = "M-38 80 Q-42 116 -24 130 H24 Q42 116 38 80Z"
  expect first_path(tab, "Long hair: back hair", "d") == tucked
  expect not drawn(tab).has("Body: ears")
  tab.click("Hood")
  expect first_path(tab, "Long hair: back hair", "d")?.starts_with("M-43 80 Q-56 130") == true
  expect drawn(tab).has("Body: ears") and not drawn(tab).has("Hood: hat")
}

test "hair that was changed under a helm shows when the helm comes off" {
  tab = open_tab("/")
  pick(tab, "Head", ["Plumed helm", "Spiky crop"])
  tab.click("Hair in rose")
  expect not drawn(tab).has("Spiky crop: hair") and not drawn(tab).has("Hood: hat")
  tab.click("Plumed helm")
  expect first_path(tab, "Spiky crop: hair", "fill") == "#e893a8ff"
}

test "a lantern takes both hands, and gives back the sword and the shield" {
  tab = open_tab("/")
  pick(tab, "Gear", ["Shield"])
  expect tab.count(css(".stowed")) == 2
  expect not drawn(tab).any(layer => layer.ends_with("prop"))
  tab.click("Free the left hand")
  expect drawn(tab).filter(layer => layer.ends_with("prop"))
    == ["Sword: right prop", "Shield: left prop"]
  expect first_path(tab, "Body: left arm", "d") == "M-26 141 Q-37 156 -43 184"
}

test "the skin can be changed" {
  tab = open_tab("/")
  tab.click("Skin in goblin")
  expect first_path(tab, "Body: head", "fill") == "#a3c47cff"
}

test "each example shows what the menu says it does" {
  tab = open_tab("/")
  for name in ["Knight", "Wizard", "Pirate", "Lamplighter"] {
    wear_example(tab, name)
    expect code_on(tab) == examples.all.first_where(example => example.name == name)?.code
    expect tab.count(css(".verdict.fits")) == 1
  }

  wear_example(tab, "Acolyte")
  expect tab.texts(css(".verdict")) == ["0 contradictions, 3 missing alternates"]
  wear_example(tab, "Ranger")
  expect tab.count(css(".problem p")) == 2
  wear_example(tab, "Herald")
  expect tab.count(css(".problem p")) == 3
  wear_example(tab, "Take everything off")
  expect drawn(tab).size == 9 and drawn(tab).all(layer => layer.starts_with("Body"))
}

test "keys turn the figure and undo a surprise, but not while typing" {
  tab = open_tab("/")
  before = code_on(tab)
  for key in ["e", "e", "q", "r"] { tab.press(key) }
  expect tab.attribute("Right", "aria-pressed") == "true" and code_on(tab) != before
  tab.press("control+z")
  tab.press_in("Paste a share code", "r")
  expect code_on(tab) == before
}
