// Share codes and links.
import test_tabs { css, open_tab }
import ../app
import ./helpers/fixtures { first_code }
import ./helpers/steps { code_on, drawn, first_path, wear_code }

with test_tabs

const goblin = "SKIN5-CROP8-SHLD0-81"

test "a copied link gives the same figure in another browser" {
  tab = open_tab("/")
  tab.click("Spectacles")
  tab.click("Hat in plum")
  tab.click("Copy code")
  expect tab.copied() == "SKIN1-LONG1-HOOD7-SPECC-TUNC9-TROUC-BOOTB-CAPE3-BELTB-LAMP2-SWRD2-06"
  tab.click("Copy link")
  (_, some(fragment)) = (tab.copied() else "").cut('#') else panic("the link has no code")
  other = open_tab("/#{fragment}", browser: "phone")
  expect code_on(other) == code_on(tab) and drawn(other) == drawn(tab)
}

test "a pasted code is worn, and Undo brings back what it replaced" {
  tab = open_tab("/")
  expect tab.is_disabled("Undo") and tab.is_disabled("Wear it")
  wear_code(tab, " {goblin.lower_ascii()} ")
  expect code_on(tab) == goblin and first_path(tab, "Spiky crop: hair", "fill") == "#e893a8ff"
  tab.click("Undo")
  expect code_on(tab) == first_code
  tab.click("Redo")
  expect code_on(tab) == goblin
}

test "a bad code is explained, and changes nothing" {
  tab = open_tab("/")
  wear_code(tab, goblin.replace("CROP8", "CROP7"))
  expect tab.texts(css(".refusal")) == ["That code has a typo, or has been cut short."]
  tab.type("Paste a share code", "SKIN1-LONG1-XHAT3-23")
  expect tab.count(css(".refusal")) == 0
  tab.click("Wear it")
  expect tab.texts(css(".refusal")) == ["That code uses XHAT, which isn't in this wardrobe."]
  expect code_on(tab) == first_code
}

test "a bad link says that its outfit isn't the one that's showing" {
  tab = open_tab("/#SKIN5-CRO")
  expect tab.has_text(css(".toast"), "The link's outfit wasn't put on.")
}

test "changes made after opening a link survive a reload" {
  tab = open_tab("/#{goblin}")
  tab.click("Spiky crop")
  tab.click("Hood")
  tab.click("Undo")
  tab.reload()
  expect code_on(tab) == "SKIN5-SHLD0-60"
}

test "what Redo put back survives a reload" {
  tab = open_tab("/#{goblin}")
  tab.click("Undo")
  tab.click("Redo")
  tab.reload()
  expect code_on(tab) == goblin
}

// A test can't serve the site from a folder, so these addresses stand in for one.
test "opening a link drops just its code, so a reload and Copy link still lead to this page" {
  page = each("/index.html", "/index.html?from=chat")
  tab = open_tab("{page}#{goblin}")
  expect code_on(tab) == goblin and tab.address() == page
  tab.click("Copy link")
  expect (tab.copied() else "").ends_with("/index.html#{goblin}")
}

test "a code from before an item was added gives the same figure afterward" {
  set_time_limit(120s)
  tab = open_tab("/")
  (old_code, old_layers) = (code_on(tab), drawn(tab))
  tab.click("New item")
  tab.click("Save to wardrobe")
  tab.reload()
  expect drawn(tab).has("Toadstool cap: hat")
  wear_code(tab, old_code)
  expect code_on(tab) == old_code and drawn(tab) == old_layers
}
