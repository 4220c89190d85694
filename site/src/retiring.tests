// What a save does to the outfit.
import test_tabs { css, open_tab }
import ./app
import ./page_tests/helpers/fixtures { bare, hooded_braids }
import ./page_tests/helpers/steps { add_lines, code_on, save, save_at_caret, wear_code }

with test_tabs

test "only the save that retires an item takes it off, and no later one puts it on" {
  set_time_limit(120s)
  tab = open_tab("/#{hooded_braids}")
  add_lines(tab, "Head", "Twin braids", "retired")
  expect code_on(tab) == "SKIN1-HOOD3-75"

  wear_code(tab, hooded_braids)
  tab.click("Draw it")
  save_at_caret(tab, "front: dye oval 0 120 30 10")
  expect code_on(tab) == hooded_braids
  expect tab.texts(css(".problem header button")) == ["right", "back", "left"]

  wear_code(tab, bare)
  tab.click(css("summary"))
  add_lines(tab, "Head", "Twin braids", "# Kept for old codes.")
  expect code_on(tab) == bare and tab.count(css("dialog")) == 0
}

test "a worn item stays on if it's brought back, or if another tab has retired it meanwhile" {
  set_time_limit(120s)
  (tab, other) = (open_tab("/#{hooded_braids}"), open_tab("/"))
  tab.click("Edit Twin braids")
  add_lines(other, "Head", "Twin braids", "retired")
  save(tab, "item BRAD Twin braids\nslot hair\n{each("retired", "")}")
  tab.click("Replace it")
  expect code_on(tab) == hooded_braids and tab.count(css("dialog")) == 0
}
