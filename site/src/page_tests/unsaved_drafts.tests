// What an artist has typed in the workshop isn't lost unless they agree to it.
import test_tabs { css, open_tab }
import ../app
import ./helpers/fixtures { hood_named, mask }
import ./helpers/steps { discard_draft }
import ./helpers/stored { plant_items }

with test_tabs

test "the preview names a draft's problems, and closing asks before it's lost" {
  set_time_limit(120s)
  tab = open_tab("/")
  tab.click("New item")
  tab.type("Item text", "{mask}\nswap shirt for torn")
  expect tab.has_text(css(".preview"), "Tunic has no “torn” shirt, which Mask needs.")
  tab.click("Close")
  tab.click("Keep editing")
  expect tab.value("Item text").starts_with(mask)
  discard_draft(tab)
  expect tab.count(css("dialog")) == 0 and not tab.is_visible("Mask")
}

test "the browser asks before a reload loses a draft" {
  set_time_limit(120s)
  tab = open_tab("/")
  tab.click("New item")
  tab.type("Item text", "item XCAP An hour's work")
  tab.reload()
  expect tab.browser_messages() == ["Leave site?"]
}

type WayOut = close | escape | restore_the_original | reload | go_elsewhere

test "each way to lose a draft asks first, but only if something was typed" {
  set_time_limit(300s)
  (way_out, is_typed_in) = (each(WayOut.all), each(true, false))
  tab = open_tab("/")
  plant_items(tab, [hood_named("Cowl")])
  tab.click("Edit Cowl")
  if is_typed_in { tab.type("Item text", "draft") }
  match way_out {
    :close => tab.click("Close")
    :escape => tab.press_in("Close", "escape")
    :restore_the_original => tab.click("Restore the original")
    :reload => tab.reload()
    :go_elsewhere => tab.visit("/?elsewhere")
  }

  if way_out is :reload | :go_elsewhere {
    expect tab.browser_messages().has("Leave site?") == is_typed_in
    return
  }

  expect tab.is_visible("Discard your changes?") == is_typed_in
  if is_typed_in {
    tab.click("Keep editing")
    expect tab.value("Item text") == "draft"
  } else if way_out == :restore_the_original {
    expect tab.value("Item text").starts_with("item HOOD Hood")
  }
}
