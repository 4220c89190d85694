// How an outfit's problems are named and marked.
import test_tabs { css, open_tab }
import ../app
import ./helpers/fixtures { all_well }
import ./helpers/steps { first_path, pick, wear_example }

with test_tabs

test "a missing alternate is listed with just the directions that lack it" {
  tab = open_tab("/")
  expect tab.texts(css(".verdict")) == [all_well]
  tab.click("Ponytail")
  expect tab.texts(css(".verdict")) == ["0 contradictions, 1 missing alternate"]
  expect tab.texts(css(".problem p")) == ["Ponytail has no “tucked” back hair, which Hood needs."]
  expect tab.texts(css(".problem header button")) == ["right", "back", "left"]
  tab.click("Show it facing back")
  expect first_path(tab, "Ponytail: back hair", "fill") == "#ff2bd6ff"
  tab.click("Hood")
  expect tab.texts(css(".verdict")) == [all_well]
}

test "a contradiction at the back is named while facing front, and neither layer wins" {
  tab = open_tab("/")
  pick(tab, "Extras", ["Fur cloak"])
  pick(tab, "Gear", ["Quiver"])
  expect tab.texts(css(".verdict")) == ["1 contradiction, 0 missing alternates"]
  expect tab.texts(css(".problem p"))
    == ["Fur cloak puts cloak over pack.", "Quiver puts pack over cloak."]
  expect tab.texts(css(".count")) == ["1"] and tab.count(css("[aria-label=Back] .count")) == 1
  tab.click("Back")
  expect tab.texts(css(".layers .place")).count(place => place == "?") == 2
  expect first_path(tab, "Fur cloak: cloak", "fill") == "#e5242e30"
  expect first_path(tab, "Quiver: pack", "stroke") == "#e5242e64"
}

test "three rules can contradict when no two do" {
  tab = open_tab("/")
  pick(tab, "Clothes", ["Tabard"])
  pick(tab, "Extras", ["Long scarf"])
  expect tab.texts(css(".verdict")) == [all_well]
  tab.click("Sash")
  expect tab.texts(css(".problem p")) == [
    "Tabard puts vest over belt.",
    "Sash puts belt over pendant.",
    "Long scarf puts pendant over vest.",
  ]
}

test "two items that want different alternates are both named" {
  tab = open_tab("/")
  pick(tab, "Extras", ["Ruff"])
  expect tab.texts(css(".problem p"))
    == ["Hood wants “Long hair: back hair” tucked.", "Ruff wants “Long hair: back hair” pinned."]
  expect first_path(tab, "Long hair: back hair", "fill") == "#e5242e30"
}

test "the layer list and the spread never show a problem's layer as settled" {
  tab = open_tab("/")
  wear_example(tab, "Ranger")
  tab.click("Back")
  expect tab.texts(css(".layers .badge")) == ["no order", "no order"]
  expect tab.texts(css(".cel text")) == tab.texts(css(".layers .place")).reversed()
  expect tab.texts(css(".cel text")).count(place => place == "?") == 2

  wear_example(tab, "Take everything off")
  pick(tab, "Head", ["Ponytail", "Hood"])
  expect tab.texts(css(".layers .badge")) == ["needs tucked", "tucked"]
  pick(tab, "Extras", ["Ruff"])
  expect tab.texts(css(".layers .badge")) == ["disputed", "tucked"]
}

test "a contradiction is named once, though two items have one of its parts" {
  tab = open_tab("/")

  // The hood and the fur cloak each have a mantle.
  pick(tab, "Extras", ["Fur cloak"])
  tab.click("Rules")
  for (part, other) in [("hat", "hair"), ("hair", "mantle"), ("mantle", "hat")] {
    tab.type("Part", part)
    tab.type("Other part", other)
    tab.click("Add rule")
  }

  expect tab.texts(css(".verdict")) == ["1 contradiction, 0 missing alternates"]
  expect tab.count(css(".problem p")) == 3
}
