// The ways out of an item's text, by keyboard.
import test_tabs { BrowserTab, css, open_tab }
import ./app
import ./page_helpers { code_on }

with test_tabs

const cap = "item XCAP Cap\nslot head\nlayer hat\nall: dye box -20 40 40 10"
const question = "Discard your changes?"

fn press_all(tab: BrowserTab, keys: [Str]) {
  for key in keys { tab.press(key) }
}

test "Escape, Tab and Enter save an item, and two Escapes close the workshop" {
  set_time_limit(120s)
  tab = open_tab("/#SKIN1-68")
  tab.click("New item")
  tab.type("Item text", cap)
  press_all(tab, ["escape", "tab", "enter"])
  expect tab.count(css("dialog")) == 0 and code_on(tab) == "SKIN1-XCAP9-A2LKK-23"

  tab.click("New item")
  tab.type("Item text", "draft")
  press_all(tab, ["escape", "escape"])
  expect tab.is_visible(question)
  tab.click("Keep editing")
  expect tab.value("Item text") == "draft"
  tab.click("Close")
  tab.click("Discard")

  tab.click("New item")
  tab.focus("Item text")
  press_all(tab, ["escape", "escape"])
  expect tab.count(css("dialog")) == 0
}
