// What a save does to the outfit.
import test_tabs { BrowserTab, css, open_tab }
import ./app
import ./page_helpers { add_lines, code_on, wear_code }

with test_tabs

const hooded_braids = "SKIN1-BRAD2-HOOD3-75"

fn save_with(tab: BrowserTab, line: Str) {
  tab.paste("Item text", line)
  tab.click("Save to wardrobe")
}

test "only the save that retires an item takes it off, and no later one puts it on" {
  set_time_limit(120s)
  tab = open_tab("/#{hooded_braids}")
  add_lines(tab, "Head", "Twin braids", "retired")
  expect code_on(tab) == "SKIN1-HOOD3-75"

  wear_code(tab, hooded_braids)
  tab.click("Draw it")
  save_with(tab, "front: dye oval 0 120 30 10")
  expect code_on(tab) == hooded_braids
  expect tab.texts(css(".problem header button")) == ["right", "back", "left"]

  wear_code(tab, "SKIN1-68")
  tab.click(css("summary"))
  add_lines(tab, "Head", "Twin braids", "# Kept for old codes.")
  expect code_on(tab) == "SKIN1-68" and tab.count(css("dialog")) == 0
}
