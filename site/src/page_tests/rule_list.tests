// Adding a layering rule, and switching one off.
import test_tabs { css, open_tab }
import ../app
import ../catalog
import ../rules/item { Rule }
import ../rules/layers/rulebook { Rulebook }
import ./helpers/steps { is_behind, pick }
import ./helpers/stored { plant_rules }

with test_tabs

test "the artist settles a contradiction, and the page goes on saying that a rule is off" {
  tab = open_tab("/")
  pick(tab, "Extras", ["Fur cloak"])
  pick(tab, "Gear", ["Quiver"])
  tab.click("Back")
  tab.click("Switch off: Quiver puts pack over cloak.")
  expect tab.texts(css(".verdict")) == ["Everything fits, with 1 rule switched off."]
  expect is_behind(tab, "Quiver: pack", "Fur cloak: cloak")
  tab.click("Rules")
  tab.click("Quiver puts pack over cloak, facing back.")
  expect tab.texts(css(".verdict")) == ["1 contradiction, 0 missing alternates"]
}

test "a rule of one's own is added once, reaches other tabs, and can be deleted" {
  (tab, other) = (open_tab("/"), open_tab("/"))
  tab.click("Rules")
  tab.click("back")
  tab.click("Add rule")
  tab.click("Add rule")
  expect is_behind(other, "Belt and pouch: belt", "Tunic: shirt")
  other.click("Back")
  expect is_behind(other, "Tunic: shirt", "Belt and pouch: belt")
  tab.click("Delete: Your rule puts belt under shirt, facing front, right, left.")
  expect is_behind(tab, "Tunic: shirt", "Belt and pouch: belt")
}

test "a rule of one's own doesn't overrule the others" {
  tab = open_tab("/")
  tab.click("Rules")
  tab.type("Other part", "torso")
  tab.click("Add rule")
  expect tab.texts(css(".problem p"))
    == ["Your rule puts belt under torso.", "Body puts torso under belt."]
}

test "a rule of one's own can put a part over another, and is kept with its switch" {
  tab = open_tab("/")
  tab.click("Rules")
  tab.type("Goes", "over")
  tab.type("Part", "trousers")
  tab.click("Add rule")
  tab.reload()
  expect is_behind(tab, "Tunic: shirt", "Trousers: trousers")
  tab.click("Rules")
  tab.click("Your rule puts trousers over shirt.")
  tab.reload()
  expect is_behind(tab, "Trousers: trousers", "Tunic: shirt")
  expect tab.texts(css(".verdict")) == ["Everything fits, with 1 rule switched off."]
}

test "a rule needs two parts and a direction" {
  tab = open_tab("/")
  tab.click("Rules")
  tab.type("Other part", "belt")
  expect tab.is_disabled("Add rule") and tab.is_visible("Choose two different parts.")
  tab.type("Other part", "hat")
  for facing in ["front", "right", "back", "left"] { tab.click(facing) }
  expect tab.is_disabled("Add rule") and tab.is_visible("Choose at least one direction.")
}

test "a card says so if switching off one of its lines takes more with it" {
  tab = open_tab("/")
  tab.click("Rules")
  tab.type("Other part", "torso")
  tab.click("Add rule")
  expect tab.has_text(css(".problem"), "Body puts torso under shirt, vest, belt.")
}

test "a card names every part of a rule that it offers to switch off" {
  tab = open_tab("/#SKIN1-BRAD2-SAIL5-PLATA-TROUC-BELTB-64")
  stock = catalog.stock()
  rules = [catalog.body().rules[0]]
    + stock.items["BRAD"].rules
    + stock.items["PLAT"].rules
    + stock.items["SAIL"].rules
  rule = rules[each(0..rules.size)]
  opposite = Rule {
    ..rule,
    relation: if rule.relation == :over { :under } else { :over },
    others: rule.others[..1],
  }

  plant_rules(tab, Rulebook { added: [opposite] })
  expect tab.count(css(".contradiction")) == 1
  for other in rule.others { expect tab.has_text(css(".contradiction"), other.label()) }
}
