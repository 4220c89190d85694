// A save that the browser won't keep.
import test_tabs { css, open_tab }
import ../app
import ./helpers/fixtures { bare, cap, cap_code, hood_named, mask, two_loops }
import ./helpers/steps {
  add_item, code_on, discard_draft, drawn, is_on_racks, revise, save, wear_code,
}
import ./helpers/stored { crash, save_as_older_page }
import ./helpers/work { make_save, work_in }

with test_tabs

test "a draft stays open if it couldn't be saved, and can be saved later" {
  set_time_limit(120s)
  tab = open_tab("/")
  tab.set_storage_full(true)
  add_item(tab, mask)
  expect tab.value("Item text") == mask
  tab.set_storage_full(false)
  tab.click("Save to wardrobe")
  expect drawn(tab).has("Mask: eyewear")
}

test "whatever becomes of a save, the racks have just what the next visit will find" {
  set_time_limit(180s)
  (opener, text) =
    each(("Edit Hood", hood_named("Draft")), ("New item", "item XCAP Draft\nslot head"))
  is_retried = each(false, true)
  tab = open_tab("/")
  before = tab.texts(css(".tile"))
  tab.set_storage_full(true)
  tab.click(opener)
  save(tab, text)
  expect tab.texts(css(".tile")) == before
  expect tab.has_text(css("body"), "couldn't be saved")
  tab.set_storage_full(false)
  for button in if is_retried { ["Save to wardrobe"][..] } else { ["Close", "Discard"][..] } {
    tab.click(button)
  }

  expect tab.count(css("dialog")) == 0 and is_on_racks(tab, "Draft") == is_retried
  expect tab.texts(css(".tile")) == open_tab("/").texts(css(".tile"))
}

test "a revision that couldn't be saved, and was then discarded, stays discarded" {
  set_time_limit(120s)
  tab = open_tab("/")
  revise(tab, "Hood", _ => hood_named("Cowl"))
  tab.set_storage_full(true)
  revise(tab, "Cowl", _ => hood_named("Mistake"))
  discard_draft(tab)
  tab.set_storage_full(false)
  tab.click("New item")
  tab.click("Save to wardrobe")
  tab.reload()
  expect is_on_racks(tab, "Cowl") and is_on_racks(tab, "Toadstool cap")
}

test "a revision that couldn't be saved leaves the item its text and its id" {
  set_time_limit(120s)
  tab = open_tab("/")
  add_item(tab, cap)
  tab.set_storage_full(true)
  revise(tab, "Cap", text => "{text.replace("Cap", "Flat cap")}\n# flatter")
  discard_draft(tab)
  tab.set_storage_full(false)
  add_item(tab, "item XHAT Hat\nslot head")
  tab.reload()
  wear_code(tab, cap_code)
  expect code_on(tab) == cap_code
  tab.click("Edit Cap")
  expect tab.value("Item text") == "{cap}\nid 58434150-A2LKK"
}

test "a new item that couldn't be saved leaves neither its tag nor its id behind" {
  set_time_limit(120s)
  tab = open_tab("/")
  tab.set_storage_full(true)
  add_item(tab, cap)
  discard_draft(tab)
  tab.set_storage_full(false)
  add_item(tab, "item XHAT Hat\nslot head")
  tab.reload()
  wear_code(tab, cap_code)
  expect tab.texts(css(".refusal")) == ["That code uses XCAP, which isn't in this wardrobe."]
  wear_code(tab, bare)
  add_item(tab, cap.replace("Cap", "Flat cap"))
  expect code_on(tab) == "SKIN1-XCAP9-B177P-35"
  wear_code(tab, cap_code)
  expect tab.texts(css(".refusal"))
    == ["That code's XCAP is a different item from the XCAP in this wardrobe."]
}

test "a revision of an older page's item that couldn't be saved leaves it as it was" {
  set_time_limit(120s)
  tab = open_tab("/")
  save_as_older_page(tab, [cap])
  tab.set_storage_full(true)
  wear_code(tab, cap_code)
  revise(tab, "Cap", text => text.replace("Cap", "Cap, flat"))
  discard_draft(tab)
  tab.set_storage_full(false)
  make_save(tab, :revision, 0)
  tab.reload()
  expect work_in(tab).has(cap_code) and tab.is_visible("Cap")
}

test "a rule that couldn't be saved holds for this visit, and is saved with the next" {
  tab = open_tab("/#{two_loops}")
  if each(true, false) { save_as_older_page(tab, [cap]) }
  tab.click(css("[role=tab]", text: "Rules"))
  tab.set_storage_full(true)
  make_save(tab, :add_rule, 1)
  expect tab.is_visible("Your rule puts belt under hat.")
  tab.set_storage_full(false)
  make_save(tab, :switch_rule, 0)
  crash(tab)
  tab.click(css("[role=tab]", text: "Rules"))
  expect tab.is_visible("Your rule puts belt under hat.")
}
