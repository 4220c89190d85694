// Draw it, which opens an item at a place for the alternate that it lacks.
import json
import test_tabs { BrowserTab, css, open_tab }
import ../app
import ../catalog
import ./helpers/fixtures { hooded_braids }
import ./helpers/steps {
  add_lines, check_rows, check_wardrobe, code_on, drawn, exported, first_path, pick, save_at_caret,
}
import ./helpers/stored { plant_items }

with test_tabs

test "a missing alternate can be filled in from its card" {
  set_time_limit(120s)
  tab = open_tab("/")
  pick(tab, "Head", ["Ponytail"])
  tab.click("Hair in teal")
  before = code_on(tab)
  tab.click("Draw it")
  expect tab.is_focused("Item text")
  for key in "side back: nothing".chars {
    tab.press(if key == ' ' { "space" } else { "{key}" })
  }

  place = """
    layer back_hair as tucked
      # Give each missing direction a shape, as in “front: dye oval 0 88 40 37”,
      # or say that nothing shows from there, as in “back: nothing”.
      side back: nothing
      front: nothing
    layer hair as
    """
  expect tab.value("Item text").contains(place)
  tab.click("Save to wardrobe")
  expect tab.count(css(".verdict.fits")) == 1 and code_on(tab) == before
}

const tucked_heading = "layer back_hair as tucked"

test "saving with no change draws nothing, and leaves one place for the alternate" {
  set_time_limit(120s)
  tab = open_tab("/#{hooded_braids}")
  tab.click("Draw it")
  tab.click("Save to wardrobe")
  expect tab.texts(css(".verdict")) == ["0 contradictions, 1 missing alternate"]
  expect tab.texts(css(".problem header button")) == ["front", "right", "back", "left"]
  tab.click("Draw it")
  expect tab.value("Item text").lines().count(line => line == tucked_heading) == 1
}

test "each direction stays missing, wherever it's shown, until the artist deals with it" {
  set_time_limit(300s)
  tab = open_tab("/#{hooded_braids}")
  (braids, oval) = ("Twin braids: back hair", "M-30 120 a30 10 0 1 0 60 0 a30 10 0 1 0 -60 0Z")
  tab.click("Draw it")
  save_at_caret(tab, "front: dye oval 0 120 30 10")
  expect first_path(tab, braids, "d") == oval
  expect tab.texts(css(".problem header button")) == ["right", "back", "left"]
  for facing in ["Right", "Back", "Left"] {
    tab.click(facing)
    expect first_path(tab, braids, "fill") == "#ff2bd6ff"
  }

  expect exported(tab, "Text, for the artist")
    .contains("Missing alternates:\n  {braids}, tucked, for Hood (right, back, left)\n")
  report = json.parse(exported(tab, "JSON, for the game"))
  var lacking = List<Text>()
  for facing in report.at("missing_alternates").item(0).at("facings").items() {
    lacking.push(facing.text())
  }

  expect lacking == ["right", "back", "left"]
  _ = check_wardrobe(tab)
  expect check_rows(tab)[3]
    == "Twin braids has no “tucked” back hair, which Hood needs. (right, back, left)"
  tab.click("Close")

  tab.click("Draw it")
  save_at_caret(tab, "side back: nothing")
  expect tab.count(css(".verdict.fits")) == 1 and code_on(tab) == hooded_braids
  for facing in ["Right", "Back", "Left"] {
    tab.click(facing)
    expect not drawn(tab).has(braids)
  }

  tab.click("Front")
  expect first_path(tab, braids, "d") == oval
}

test "a comment with a colon at the end of a layer line saves, and draws nothing" {
  set_time_limit(120s)
  tab = open_tab("/#{hooded_braids}")
  heading = "{tucked_heading} # front: nothing"
  add_lines(tab, "Head", "Twin braids", heading)
  expect tab.count(css("dialog")) == 0
  expect tab.texts(css(".problem header button")) == ["front", "right", "back", "left"]
  tab.click("Draw it")
  tab.press("x")
  lines = tab.value("Item text").lines().map(line => "{line}")
  expect lines.filter(line => line.starts_with(tucked_heading)) == [heading]
  expect lines[lines.size - 4] == heading and lines.last() == "  x"
}

fn expect_caret_in_view(tab: BrowserTab, window_height: Int) {
  expect tab.is_focused("Item text")
  lines = tab.value("Item text").lines().map(line => "{line}")
  at = lines.find("  ") else panic("the place has an empty line")
  editor = tab.bounding_box(css(".code-field"))
  line = tab.bounding_box(css(".code-line[data-line='{at + 1}']"))
  expect tab.bounding_box("Item text").x == editor.x

  // A line's box is a little taller than its caret.
  middle = line.y + line.height / 2.0
  expect max(editor.y, 0.0) < middle < min(editor.y + editor.height, F64(window_height))
  tab.press("x")
  expect tab.value("Item text").lines()[at] == "  x"
}

test "Draw it shows the caret and the starts of the lines, from a card or a row" {
  set_time_limit(120s)
  (width, height) = each((1280, 800), (360, 740))
  tab = open_tab("/")
  tab.resize(width, height)
  if each("card", "row") == "card" {
    pick(tab, "Head", ["Ponytail"])
    tab.click("Draw it")
  } else {
    _ = check_wardrobe(tab)
    tab.click(css("tbody tr:nth-child(6) button", text: "Draw it"))
  }

  expect tab.value("Item text").starts_with("item PONY")
  expect_caret_in_view(tab, height)
}

test "Draw it shows the caret in the middle of a long text too" {
  set_time_limit(120s)
  (width, height) = each((1280, 800), (360, 740), (740, 360))
  tab = open_tab("/")
  tab.resize(width, height)
  notes = "# 🎀 {"ribbon ".repeat(30)}\n".repeat(80)
  source = "{notes}{catalog.stock().items["PONY"].source}\n{notes.trim()}"
  plant_items(tab, [source])
  pick(tab, "Head", ["Ponytail"])
  tab.click("Draw it")
  expect_caret_in_view(tab, height)
}
