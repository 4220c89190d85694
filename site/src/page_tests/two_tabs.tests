// Two tabs of one browser that save items at the same time.
import test_tabs { TabStorageArea, css, open_tab }
import ../app
import ./helpers/fixtures { hood_named, mask }
import ./helpers/steps { add_item, is_on_racks, revise, save }
import ./helpers/stored { plant_items }

with test_tabs

test "a save asks before it replaces a revision from another tab" {
  set_time_limit(120s)
  (tab, other) = (open_tab("/"), open_tab("/"))
  tab.click("Edit Hood")
  revise(other, "Hood", _ => hood_named("Cowl"))
  save(tab, hood_named("Bonnet"))
  expect is_on_racks(other, "Cowl")
  tab.click("Keep editing")
  expect is_on_racks(other, "Cowl") and tab.value("Item text") == hood_named("Bonnet")

  // Agreeing to replace one revision isn't agreeing to replace the next.
  tab.click("Save to wardrobe")
  revise(other, "Cowl", _ => hood_named("Coif"))
  tab.click("Replace it")
  expect is_on_racks(other, "Coif")
  tab.click("Replace it")
  expect is_on_racks(other, "Bonnet") and tab.count(css("dialog")) == 0
}

test "a save asks nothing when another tab has saved some other item" {
  set_time_limit(120s)
  (tab, other) = (open_tab("/"), open_tab("/"))
  tab.click("Edit Hood")
  other.click("New item")
  other.click("Save to wardrobe")
  save(tab, hood_named("Bonnet"))
  expect is_on_racks(other, "Bonnet") and is_on_racks(tab, "Toadstool cap")
}

test "a new item can't take a tag that another tab took while the question was open" {
  set_time_limit(120s)
  (tab, area) = (open_tab("/"), each(TabStorageArea.local, :unsent))
  plant_items(tab, ["item XCAP Unreadable"], area: area)
  add_item(tab, "item XCAP Cap\nslot head")
  plant_items(tab, ["item XCAP Cape\nslot cloak"], area: area)
  tab.click("Replace it")
  expect not tab.is_visible("Replace it")
  expect tab.texts(css(".mistake")) == ["Line 1: XCAP is already the tag of Cape."]
}

test "two tabs can't give one tag to two items" {
  set_time_limit(120s)
  (tab, other) = (open_tab("/"), open_tab("/"))
  other.click("New item")
  other.type("Item text", "item XMSK Musket\nslot back")
  add_item(tab, mask)
  expect other.texts(css(".mistake")) == ["Line 1: XMSK is already the tag of Mask."]
}
