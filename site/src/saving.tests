// What an artist has written is never lost, or replaced, unless they agree to it.
import test_tabs { TabStorageArea, css, open_tab }
import ./app
import ./page_tests/helpers/fixtures { bare, hood_named }
import ./page_tests/helpers/steps { add_item, discard_draft, is_on_racks, revise, save }
import ./page_tests/helpers/stored { plant_items }
import ./rules/rig { Slot }

with test_tabs

test "a save asks before it replaces a revision from another tab" {
  set_time_limit(120s)
  (tab, other) = (open_tab("/"), open_tab("/"))
  tab.click("Edit Hood")
  revise(other, "Hood", _ => hood_named("Cowl"))
  save(tab, hood_named("Bonnet"))
  expect is_on_racks(other, "Cowl")
  tab.click("Keep editing")
  expect is_on_racks(other, "Cowl") and tab.value("Item text") == hood_named("Bonnet")

  // Agreeing to replace one revision isn't agreeing to replace the next.
  tab.click("Save to wardrobe")
  revise(other, "Cowl", _ => hood_named("Coif"))
  tab.click("Replace it")
  expect is_on_racks(other, "Coif")
  tab.click("Replace it")
  expect is_on_racks(other, "Bonnet") and tab.count(css("dialog")) == 0
}

test "a save asks nothing when another tab has saved some other item" {
  set_time_limit(120s)
  (tab, other) = (open_tab("/"), open_tab("/"))
  tab.click("Edit Hood")
  other.click("New item")
  other.click("Save to wardrobe")
  save(tab, hood_named("Bonnet"))
  expect is_on_racks(other, "Bonnet") and is_on_racks(tab, "Toadstool cap")
}

test "a new item asks before it replaces a saved text that can't be read" {
  set_time_limit(120s)
  (tab, area) = (open_tab("/"), each(TabStorageArea.local, :unsent))
  plant_items(tab, ["item XCAP Cap"], area: area)
  add_item(tab, "item XCAP Cap\nslot head")
  expect (tab.stored(area, "items") else "").contains(`"item XCAP Cap"`)
  expect not is_on_racks(tab, "Cap")
  tab.click("Replace it")
  expect is_on_racks(tab, "Cap")
}

test "a new item can't take a tag that another tab took while the question was open" {
  set_time_limit(120s)
  (tab, area) = (open_tab("/"), each(TabStorageArea.local, :unsent))
  plant_items(tab, ["item XCAP Unreadable"], area: area)
  add_item(tab, "item XCAP Cap\nslot head")
  plant_items(tab, ["item XCAP Cape\nslot cloak"], area: area)
  tab.click("Replace it")
  expect not tab.is_visible("Replace it")
  expect tab.texts(css(".mistake")) == ["Line 1: XCAP is already the tag of Cape."]
}

test "a revision that couldn't be saved, and was then discarded, stays discarded" {
  set_time_limit(120s)
  tab = open_tab("/")
  revise(tab, "Hood", _ => hood_named("Cowl"))
  tab.set_storage_full(true)
  revise(tab, "Cowl", _ => hood_named("Mistake"))
  discard_draft(tab)
  tab.set_storage_full(false)
  tab.click("New item")
  tab.click("Save to wardrobe")
  tab.reload()
  expect is_on_racks(tab, "Cowl") and is_on_racks(tab, "Toadstool cap")
}

test "whatever becomes of a save, the racks have just what the next visit will find" {
  set_time_limit(180s)
  (opener, text) =
    each(("Edit Hood", hood_named("Draft")), ("New item", "item XCAP Draft\nslot head"))
  is_retried = each(false, true)
  tab = open_tab("/")
  before = tab.texts(css(".tile"))
  tab.set_storage_full(true)
  tab.click(opener)
  save(tab, text)
  expect tab.texts(css(".tile")) == before
  expect tab.has_text(css("body"), "couldn't be saved")
  tab.set_storage_full(false)
  for button in if is_retried { ["Save to wardrobe"][..] } else { ["Close", "Discard"][..] } {
    tab.click(button)
  }

  expect tab.count(css("dialog")) == 0 and is_on_racks(tab, "Draft") == is_retried
  expect tab.texts(css(".tile")) == open_tab("/").texts(css(".tile"))
}

test "the browser asks before a reload loses a draft" {
  set_time_limit(120s)
  tab = open_tab("/")
  tab.click("New item")
  tab.type("Item text", "item XCAP An hour's work")
  tab.reload()
  expect tab.browser_messages() == ["Leave site?"]
}

type WayOut = close | escape | restore_the_original | reload | go_elsewhere

test "each way to lose a draft asks first, but only if something was typed" {
  set_time_limit(300s)
  (way_out, is_typed_in) = (each(WayOut.all), each(true, false))
  tab = open_tab("/")
  plant_items(tab, [hood_named("Cowl")])
  tab.click("Edit Cowl")
  if is_typed_in { tab.type("Item text", "draft") }
  match way_out {
    :close => tab.click("Close")
    :escape => tab.press_in("Close", "escape")
    :restore_the_original => tab.click("Restore the original")
    :reload => tab.reload()
    :go_elsewhere => tab.visit("/?elsewhere")
  }

  if way_out is :reload | :go_elsewhere {
    expect tab.browser_messages().has("Leave site?") == is_typed_in
    return
  }

  expect tab.is_visible("Discard your changes?") == is_typed_in
  if is_typed_in {
    tab.click("Keep editing")
    expect tab.value("Item text") == "draft"
  } else if way_out == :restore_the_original {
    expect tab.value("Item text").starts_with("item HOOD Hood")
  }
}

test "a retired item can be opened and brought back without a code" {
  set_time_limit(120s)
  tab = open_tab("/")
  add_item(tab, "item XMSK Mask\nslot face\nretired")
  tab.reload()
  expect tab.has_text(css(".racks"), "Retired") and not is_on_racks(tab, "Mask")
  tab.click(css("summary"))
  revise(tab, "Mask", text => text.replace("\nretired", ""))
  expect is_on_racks(tab, "Mask") and not tab.has_text(css(".racks"), "Retired")
}

test "every saved item has a way to its text, whatever its slot and even if it's retired" {
  set_time_limit(120s)
  (slot, ending) = (each(Slot.all), each("", "retired"))
  tab = open_tab("/#{bare}")
  plant_items(tab, ["item XOWN Mine\nslot {slot.name}\n{ending}"])
  var ways = 0
  for aisle in ["Head", "Clothes", "Extras", "Gear"] {
    tab.click(css("[role=tab]", text: aisle))
    if is_on_racks(tab, "Mine") { tab.click("Mine") }
    if tab.count(css("summary")) > 0 { tab.click(css("summary")) }
    if tab.is_visible("Edit Mine") { ways += 1 }
  }

  expect ways == 1
}
