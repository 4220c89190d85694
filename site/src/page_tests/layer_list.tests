// The layer list, the spread and the small pictures, which show the figure in other ways.
import test_tabs { css, open_tab, wait }
import ../app
import ./helpers/steps { drawn, wear_example }

with test_tabs

test "the layer list gives the drawing order, and says what's swapped and put away" {
  tab = open_tab("/")
  back_to_front: List<Text> = [
    "Cape: cloak", "Hood: hat back", "Long hair: back hair", "Body: legs", "Body: torso",
    "Trousers: trousers", "Tall boots: shoes", "Tunic: shirt", "Belt and pouch: belt",
    "Cape: drape", "Body: right arm", "Body: left arm", "Tunic: right sleeve", "Tunic: left sleeve",
    "Great lantern: carried", "Body: right hand", "Body: left hand", "Hood: mantle", "Body: head",
    "Body: face", "Long hair: hair", "Hood: hat",
  ]
  expect drawn(tab) == back_to_front
  expect tab.texts(css(".layers .name")).reversed() == back_to_front
  expect tab.texts(css(".layers .place"))[..2] == ["22", "21"]
  expect tab.texts(css(".layers .badge")).join(" ") == "tucked {"carrying ".repeat(6)}tucked"
  expect tab.texts(css(".put-away span"))
    == ["Body: ears", "hidden by Hood", "Sword", "stowed for Great lantern"]
}

test "pointing at a row picks out its layer" {
  tab = open_tab("/")
  tab.hover(css(".layers .name", text: "Cape: drape"))
  expect tab.attribute(css(".cel:not(.faded)"), "aria-label") == "Cape: drape"
  tab.hover("Turn left")
  expect tab.count(css(".faded")) == 0
}

test "the keyboard can find out which item swapped a layer" {
  set_time_limit(120s)
  tab = open_tab("/")
  tab.press_in(css(".layers li:first-child"), "tab")
  wait(1s)
  expect tab.screen().contains("Swapped by Hood")
}

test "spreading lays the layers out in numbered rows" {
  set_time_limit(120s)
  tab = open_tab("/")
  wear_example(tab, "Take everything off")
  tab.click("Spread the layers")
  expect tab.texts(css(".cel text")).join("") == "123456789"

  // The second of nine is in the middle of the top row.
  expect tab.attribute(css(".cel:nth-of-type(2)"), "style")?.contains("translate(0px, -8px)")
    == true
}

test "each small picture faces its own way" {
  tab = open_tab("/")
  hood = "g:last-child > path:first-child"
  expect tab.attribute(css("[aria-label=Right] {hood}"), "transform") == "matrix(1 0 0 1 0 0)"
  expect tab.attribute(css("[aria-label=Left] {hood}"), "transform") == "matrix(-1 0 0 1 0 0)"
}
