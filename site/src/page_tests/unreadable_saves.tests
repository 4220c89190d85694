// A saved text that can't be read is reported, and isn't replaced in silence.
import test_tabs { TabStorageArea, css, open_tab }
import ../app
import ./helpers/steps { add_item, is_on_racks }
import ./helpers/stored { plant_items }

with test_tabs

test "a saved item that can no longer be read is reported" {
  set_time_limit(120s)
  tab = open_tab("/")
  plant_items(tab, ["item XMSK Mask"], area: each(TabStorageArea.local, :unsent))
  expect tab.has_text(css(".racks"), "These saved items couldn't be read: XMSK.")
}

test "a new item asks before it replaces a saved text that can't be read" {
  set_time_limit(120s)
  (tab, area) = (open_tab("/"), each(TabStorageArea.local, :unsent))
  plant_items(tab, ["item XCAP Cap"], area: area)
  add_item(tab, "item XCAP Cap\nslot head")
  expect (tab.stored(area, "items") else "").contains(`"item XCAP Cap"`)
  expect not is_on_racks(tab, "Cap")
  tab.click("Replace it")
  expect is_on_racks(tab, "Cap")
}
