// Items that have been taken off the racks with the line `retired`.
import test_tabs { css, open_tab }
import ../app
import ../rules/rig { Slot }
import ./helpers/fixtures { bare, hooded_braids, mask }
import ./helpers/steps {
  add_item, add_lines, code_on, drawn, is_on_racks, revise, save, save_at_caret, wear_code,
}
import ./helpers/stored { plant_items }

with test_tabs

test "a retired item leaves the racks, but its codes still work" {
  set_time_limit(120s)
  tab = open_tab("/")
  add_item(tab, mask)
  masked = code_on(tab)
  expect tab.is_visible("Mask")
  revise(tab, "Mask", _ => "{mask}\nretired")
  expect not tab.is_visible("Mask") and drawn(tab).has("Body: face")
  wear_code(tab, masked)
  expect drawn(tab).has("Mask: eyewear") and not drawn(tab).has("Body: face")
}

test "only the save that retires an item takes it off, and no later one puts it on" {
  set_time_limit(120s)
  tab = open_tab("/#{hooded_braids}")
  add_lines(tab, "Head", "Twin braids", "retired")
  expect code_on(tab) == "SKIN1-HOOD3-75"

  wear_code(tab, hooded_braids)
  tab.click("Draw it")
  save_at_caret(tab, "front: dye oval 0 120 30 10")
  expect code_on(tab) == hooded_braids
  expect tab.texts(css(".problem header button")) == ["right", "back", "left"]

  wear_code(tab, bare)
  tab.click(css("summary"))
  add_lines(tab, "Head", "Twin braids", "# Kept for old codes.")
  expect code_on(tab) == bare and tab.count(css("dialog")) == 0
}

test "a worn item stays on if it's brought back, or if another tab has retired it meanwhile" {
  set_time_limit(120s)
  (tab, other) = (open_tab("/#{hooded_braids}"), open_tab("/"))
  tab.click("Edit Twin braids")
  add_lines(other, "Head", "Twin braids", "retired")
  save(tab, "item BRAD Twin braids\nslot hair\n{each("retired", "")}")
  tab.click("Replace it")
  expect code_on(tab) == hooded_braids and tab.count(css("dialog")) == 0
}

test "a retired item can be opened and brought back without a code" {
  set_time_limit(120s)
  tab = open_tab("/")
  add_item(tab, "item XMSK Mask\nslot face\nretired")
  tab.reload()
  expect tab.has_text(css(".racks"), "Retired") and not is_on_racks(tab, "Mask")
  tab.click(css("summary"))
  revise(tab, "Mask", text => text.replace("\nretired", ""))
  expect is_on_racks(tab, "Mask") and not tab.has_text(css(".racks"), "Retired")
}

test "every saved item has a way to its text, whatever its slot and even if it's retired" {
  set_time_limit(120s)
  (slot, ending) = (each(Slot.all), each("", "retired"))
  tab = open_tab("/#{bare}")
  plant_items(tab, ["item XOWN Mine\nslot {slot.name}\n{ending}"])
  var ways = 0
  for aisle in ["Head", "Clothes", "Extras", "Gear"] {
    tab.click(css("[role=tab]", text: aisle))
    if is_on_racks(tab, "Mine") { tab.click("Mine") }
    if tab.count(css("summary")) > 0 { tab.click(css("summary")) }
    if tab.is_visible("Edit Mine") { ways += 1 }
  }

  expect ways == 1
}
