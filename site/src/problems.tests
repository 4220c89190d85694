import test_tabs { css, open_tab }
import ./app
import ./catalog
import ./page_tests/helpers/fixtures { all_well }
import ./page_tests/helpers/steps {
  check_wardrobe, exported, first_path, is_behind, pick, wear_example,
}
import ./page_tests/helpers/stored { plant_rules }
import ./rules/item { Rule }
import ./rules/rulebook { Rulebook }

with test_tabs

test "a missing alternate is listed with just the directions that lack it" {
  tab = open_tab("/")
  expect tab.texts(css(".verdict")) == [all_well]
  tab.click("Ponytail")
  expect tab.texts(css(".verdict")) == ["0 contradictions, 1 missing alternate"]
  expect tab.texts(css(".problem p")) == ["Ponytail has no “tucked” back hair, which Hood needs."]
  expect tab.texts(css(".problem header button")) == ["right", "back", "left"]
  tab.click("Show it facing back")
  expect first_path(tab, "Ponytail: back hair", "fill") == "#ff2bd6ff"
  tab.click("Hood")
  expect tab.texts(css(".verdict")) == [all_well]
}

test "a contradiction at the back is named while facing front, and neither layer wins" {
  tab = open_tab("/")
  pick(tab, "Extras", ["Fur cloak"])
  pick(tab, "Gear", ["Quiver"])
  expect tab.texts(css(".verdict")) == ["1 contradiction, 0 missing alternates"]
  expect tab.texts(css(".problem p"))
    == ["Fur cloak puts cloak over pack.", "Quiver puts pack over cloak."]
  expect tab.texts(css(".count")) == ["1"] and tab.count(css("[aria-label=Back] .count")) == 1
  tab.click("Back")
  expect tab.texts(css(".layers .place")).count(place => place == "?") == 2
  expect first_path(tab, "Fur cloak: cloak", "fill") == "#e5242e30"
  expect first_path(tab, "Quiver: pack", "stroke") == "#e5242e64"
}

test "three rules can contradict when no two do" {
  tab = open_tab("/")
  pick(tab, "Clothes", ["Tabard"])
  pick(tab, "Extras", ["Long scarf"])
  expect tab.texts(css(".verdict")) == [all_well]
  tab.click("Sash")
  expect tab.texts(css(".problem p")) == [
    "Tabard puts vest over belt.",
    "Sash puts belt over pendant.",
    "Long scarf puts pendant over vest.",
  ]
}

test "two items that want different alternates are both named" {
  tab = open_tab("/")
  pick(tab, "Extras", ["Ruff"])
  expect tab.texts(css(".problem p"))
    == ["Hood wants “Long hair: back hair” tucked.", "Ruff wants “Long hair: back hair” pinned."]
  expect first_path(tab, "Long hair: back hair", "fill") == "#e5242e30"
}

test "the artist settles a contradiction, and the page goes on saying that a rule is off" {
  tab = open_tab("/")
  pick(tab, "Extras", ["Fur cloak"])
  pick(tab, "Gear", ["Quiver"])
  tab.click("Back")
  tab.click("Switch off: Quiver puts pack over cloak.")
  expect tab.texts(css(".verdict")) == ["Everything fits, with 1 rule switched off."]
  expect is_behind(tab, "Quiver: pack", "Fur cloak: cloak")
  tab.click("Rules")
  tab.click("Quiver puts pack over cloak, facing back.")
  expect tab.texts(css(".verdict")) == ["1 contradiction, 0 missing alternates"]
}

test "a rule of one's own is added once, reaches other tabs, and can be deleted" {
  (tab, other) = (open_tab("/"), open_tab("/"))
  tab.click("Rules")
  tab.click("back")
  tab.click("Add rule")
  tab.click("Add rule")
  expect is_behind(other, "Belt and pouch: belt", "Tunic: shirt")
  other.click("Back")
  expect is_behind(other, "Tunic: shirt", "Belt and pouch: belt")
  tab.click("Delete: Your rule puts belt under shirt, facing front, right, left.")
  expect is_behind(tab, "Tunic: shirt", "Belt and pouch: belt")
}

test "a rule of one's own doesn't overrule the others" {
  tab = open_tab("/")
  tab.click("Rules")
  tab.type("Other part", "torso")
  tab.click("Add rule")
  expect tab.texts(css(".problem p"))
    == ["Your rule puts belt under torso.", "Body puts torso under belt."]
}

test "a rule of one's own can put a part over another, and is kept with its switch" {
  tab = open_tab("/")
  tab.click("Rules")
  tab.type("Goes", "over")
  tab.type("Part", "trousers")
  tab.click("Add rule")
  tab.reload()
  expect is_behind(tab, "Tunic: shirt", "Trousers: trousers")
  tab.click("Rules")
  tab.click("Your rule puts trousers over shirt.")
  tab.reload()
  expect is_behind(tab, "Trousers: trousers", "Tunic: shirt")
  expect tab.texts(css(".verdict")) == ["Everything fits, with 1 rule switched off."]
}

test "the layer list and the spread never show a problem's layer as settled" {
  tab = open_tab("/")
  wear_example(tab, "Ranger")
  tab.click("Back")
  expect tab.texts(css(".layers .badge")) == ["no order", "no order"]
  expect tab.texts(css(".cel text")) == tab.texts(css(".layers .place")).reversed()
  expect tab.texts(css(".cel text")).count(place => place == "?") == 2

  wear_example(tab, "Take everything off")
  pick(tab, "Head", ["Ponytail", "Hood"])
  expect tab.texts(css(".layers .badge")) == ["needs tucked", "tucked"]
  pick(tab, "Extras", ["Ruff"])
  expect tab.texts(css(".layers .badge")) == ["disputed", "tucked"]
}

test "the exported picture shows each problem from just the directions that have it" {
  tab = open_tab("/")
  pick(tab, "Head", ["Ponytail"])
  pick(tab, "Extras", ["Fur cloak"])
  pick(tab, "Gear", ["Quiver"])
  picture = exported(tab, "SVG, from four sides")
  figures = picture.split_text("<g ").list()[1..]
  expect figures.map(it => it.contains("rgb(255,43,214)")) == [false, true, true, true]
  expect figures.map(it => it.contains("rgb(229,36,46)")) == [false, false, true, false]

  // From the left, the art is the mirror image of what it is from the right.
  expect figures[1].contains("matrix(1 0 0 1 8 0)") and figures[3].contains("matrix(-1 0 0 1 -8 0)")
}

test "the wardrobe check goes by the rules that are switched on" {
  set_time_limit(120s)
  tab = open_tab("/")
  wear_example(tab, "Ranger")
  tab.click("Switch off: Quiver puts pack over cloak.")
  expect check_wardrobe(tab) == "2 contradictions and 7 drawings to make."
}

test "a rule needs two parts and a direction" {
  tab = open_tab("/")
  tab.click("Rules")
  tab.type("Other part", "belt")
  expect tab.is_disabled("Add rule") and tab.is_visible("Choose two different parts.")
  tab.type("Other part", "hat")
  for facing in ["front", "right", "back", "left"] { tab.click(facing) }
  expect tab.is_disabled("Add rule") and tab.is_visible("Choose at least one direction.")
}

test "a contradiction is named once, though two items have one of its parts" {
  tab = open_tab("/")

  // The hood and the fur cloak each have a mantle.
  pick(tab, "Extras", ["Fur cloak"])
  tab.click("Rules")
  for (part, other) in [("hat", "hair"), ("hair", "mantle"), ("mantle", "hat")] {
    tab.type("Part", part)
    tab.type("Other part", other)
    tab.click("Add rule")
  }

  expect tab.texts(css(".verdict")) == ["1 contradiction, 0 missing alternates"]
  expect tab.count(css(".problem p")) == 3
}

test "a card says so if switching off one of its lines takes more with it" {
  tab = open_tab("/")
  tab.click("Rules")
  tab.type("Other part", "torso")
  tab.click("Add rule")
  expect tab.has_text(css(".problem"), "Body puts torso under shirt, vest, belt.")
}

test "a card names every part of a rule that it offers to switch off" {
  tab = open_tab("/#SKIN1-BRAD2-SAIL5-PLATA-TROUC-BELTB-64")
  stock = catalog.stock()
  rules = [catalog.body().rules[0]]
    + stock.items["BRAD"].rules
    + stock.items["PLAT"].rules
    + stock.items["SAIL"].rules
  rule = rules[each(0..rules.size)]
  opposite = Rule {
    ..rule,
    relation: if rule.relation == :over { :under } else { :over },
    others: rule.others[..1],
  }

  plant_rules(tab, Rulebook { added: [opposite] })
  expect tab.count(css(".contradiction")) == 1
  for other in rule.others { expect tab.has_text(css(".contradiction"), other.label()) }
}
