// Where Draw it leaves the editor. These need layout, so they run in Chromium.
import test_tabs { BrowserTab, css, open_tab }
import ./app
import ./catalog
import ./page_tests/helpers/steps { check_wardrobe, pick }
import ./page_tests/helpers/stored { plant_items }

with test_tabs

fn expect_caret_in_view(tab: BrowserTab, window_height: Int) {
  expect tab.is_focused("Item text")
  lines = tab.value("Item text").lines().map(line => "{line}")
  at = lines.find("  ") else panic("the place has an empty line")
  editor = tab.bounding_box(css(".code-field"))
  line = tab.bounding_box(css(".code-line[data-line='{at + 1}']"))
  expect tab.bounding_box("Item text").x == editor.x

  // A line's box is a little taller than its caret.
  middle = line.y + line.height / 2.0
  expect max(editor.y, 0.0) < middle < min(editor.y + editor.height, F64(window_height))
  tab.press("x")
  expect tab.value("Item text").lines()[at] == "  x"
}

test "Draw it shows the caret and the starts of the lines, from a card or a row" {
  set_time_limit(120s)
  (width, height) = each((1280, 800), (360, 740))
  tab = open_tab("/")
  tab.resize(width, height)
  if each("card", "row") == "card" {
    pick(tab, "Head", ["Ponytail"])
    tab.click("Draw it")
  } else {
    _ = check_wardrobe(tab)
    tab.click(css("tbody tr:nth-child(6) button", text: "Draw it"))
  }

  expect tab.value("Item text").starts_with("item PONY")
  expect_caret_in_view(tab, height)
}

test "Draw it shows the caret in the middle of a long text too" {
  set_time_limit(120s)
  (width, height) = each((1280, 800), (360, 740), (740, 360))
  tab = open_tab("/")
  tab.resize(width, height)
  notes = "# 🎀 {"ribbon ".repeat(30)}\n".repeat(80)
  source = "{notes}{catalog.stock().items["PONY"].source}\n{notes.trim()}"
  plant_items(tab, [source])
  pick(tab, "Head", ["Ponytail"])
  tab.click("Draw it")
  expect_caret_in_view(tab, height)
}
