// The editor needs a real browser, so these tests run in Chromium and are given more time.
import json
import test_tabs { css, open_tab }
import ./app
import ./page_tests/helpers/fixtures { bare, hooded_braids }
import ./page_tests/helpers/steps {
  add_item, add_lines, check_rows, check_wardrobe, code_on, drawn, exported, first_path, pick,
  revise, save, save_at_caret, wear_code,
}
import ./page_tests/helpers/stored { plant_item_from_before_ids }

with test_tabs

test "a code from before an item was added gives the same figure afterward" {
  set_time_limit(120s)
  tab = open_tab("/")
  (old_code, old_layers) = (code_on(tab), drawn(tab))
  tab.click("New item")
  tab.click("Save to wardrobe")
  tab.reload()
  expect drawn(tab).has("Toadstool cap: hat")
  wear_code(tab, old_code)
  expect code_on(tab) == old_code and drawn(tab) == old_layers
}

test "nothing that would change an old code's meaning can be saved" {
  set_time_limit(120s)
  tab = open_tab("/")
  tab.click("Edit Hood")
  tab.type("Item text", "item COWL Hood\nslot head")
  expect tab.texts(css(".mistake"))
    == ["Line 1: Share codes rely on this item's tag, so it has to stay HOOD."]
  tab.type("Item text", "item HOOD Hood\nslot neck")
  expect tab.texts(css(".mistake"))
    == ["Line 2: Share codes rely on this item's slot, so it has to stay head."]
  expect tab.is_disabled("Save to wardrobe")
  tab.click("Restore the original")
  tab.click("Discard")
  tab.click("Close")
  tab.click("New item")
  tab.type("Item text", "item HOOD Bonnet\nslot head")
  expect tab.texts(css(".mistake")) == ["Line 1: HOOD is already the tag of Hood."]
  tab.type("Item text", "item BODY Bonnet\nslot head")
  expect tab.has_text(css(".mistake"), "Start your tag with X")
}

test "a missing alternate can be filled in from its card" {
  set_time_limit(120s)
  tab = open_tab("/")
  pick(tab, "Head", ["Ponytail"])
  tab.click("Hair in teal")
  before = code_on(tab)
  tab.click("Draw it")
  expect tab.is_focused("Item text")
  for key in "side back: nothing".chars {
    tab.press(if key == ' ' { "space" } else { "{key}" })
  }

  place = """
    layer back_hair as tucked
      # Give each missing direction a shape, as in “front: dye oval 0 88 40 37”,
      # or say that nothing shows from there, as in “back: nothing”.
      side back: nothing
      front: nothing
    layer hair as
    """
  expect tab.value("Item text").contains(place)
  tab.click("Save to wardrobe")
  expect tab.count(css(".verdict.fits")) == 1 and code_on(tab) == before
}

const tucked_heading = "layer back_hair as tucked"

test "saving with no change draws nothing, and leaves one place for the alternate" {
  set_time_limit(120s)
  tab = open_tab("/#{hooded_braids}")
  tab.click("Draw it")
  tab.click("Save to wardrobe")
  expect tab.texts(css(".verdict")) == ["0 contradictions, 1 missing alternate"]
  expect tab.texts(css(".problem header button")) == ["front", "right", "back", "left"]
  tab.click("Draw it")
  expect tab.value("Item text").lines().count(line => line == tucked_heading) == 1
}

test "each direction stays missing, wherever it's shown, until the artist deals with it" {
  set_time_limit(300s)
  tab = open_tab("/#{hooded_braids}")
  (braids, oval) = ("Twin braids: back hair", "M-30 120 a30 10 0 1 0 60 0 a30 10 0 1 0 -60 0Z")
  tab.click("Draw it")
  save_at_caret(tab, "front: dye oval 0 120 30 10")
  expect first_path(tab, braids, "d") == oval
  expect tab.texts(css(".problem header button")) == ["right", "back", "left"]
  for facing in ["Right", "Back", "Left"] {
    tab.click(facing)
    expect first_path(tab, braids, "fill") == "#ff2bd6ff"
  }

  expect exported(tab, "Text, for the artist")
    .contains("Missing alternates:\n  {braids}, tucked, for Hood (right, back, left)\n")
  report = json.parse(exported(tab, "JSON, for the game"))
  var lacking = List<Text>()
  for facing in report.at("missing_alternates").item(0).at("facings").items() {
    lacking.push(facing.text())
  }

  expect lacking == ["right", "back", "left"]
  _ = check_wardrobe(tab)
  expect check_rows(tab)[3]
    == "Twin braids has no “tucked” back hair, which Hood needs. (right, back, left)"
  tab.click("Close")

  tab.click("Draw it")
  save_at_caret(tab, "side back: nothing")
  expect tab.count(css(".verdict.fits")) == 1 and code_on(tab) == hooded_braids
  for facing in ["Right", "Back", "Left"] {
    tab.click(facing)
    expect not drawn(tab).has(braids)
  }

  tab.click("Front")
  expect first_path(tab, braids, "d") == oval
}

test "the preview tries an item in the hand, even while a lantern would stow it" {
  set_time_limit(120s)
  tab = open_tab("/")
  tab.click("New item")
  tab.type("Item text", "item XWND Wand\nslot right_hand\nswap face for lit")
  expect tab.texts(css(".preview p"))
    == ["Missing alternate. Body has no “lit” face, which Wand needs. (front, right, left)"]
}

const broken_cap =
  "item XBAD Cap\nslot head\nlayer hat\nall: dye M-62 72 C-60 0 60 0 62 Q0 64 -62 72Z"

test "a path that has lost a number can't be saved" {
  set_time_limit(120s)
  tab = open_tab("/")
  tab.click("New item")
  tab.type("Item text", broken_cap)
  expect tab.texts(css(".mistake"))
    == ["Line 4: In this path, “C-60 0 60 0 62” has 5 numbers, but C takes 6 at a time."]
  expect tab.is_disabled("Save to wardrobe")
}

test "an item that was saved with a broken path is still worn, and its next save has to mend it" {
  set_time_limit(120s)
  (tab, code) = (open_tab("/"), "SKIN1-XBAD9-84")
  plant_item_from_before_ids(tab, broken_cap)
  expect tab.is_visible("Cap") and not tab.has_text(css(".racks"), "couldn't be read")
  wear_code(tab, code)
  expect first_path(tab, "Cap: hat", "d") == "M-62 72 C-60 0 60 0 62 Q0 64 -62 72Z"
  tab.click("Edit Cap")
  expect tab.has_text(css(".mistake"), "Line 4: ") and tab.is_disabled("Save to wardrobe")
  save(tab, tab.value("Item text").replace("Q", "72 Q"))
  tab.click("Cap")
  wear_code(tab, code)
  expect first_path(tab, "Cap: hat", "d") == "M-62 72 C-60 0 60 0 62 72 Q0 64 -62 72Z"
}

test "a path from a drawing program is drawn as SVG says, and exported as it was written" {
  set_time_limit(120s)
  tab = open_tab("/#{bare}")
  start = "item XCAP Cap\nslot head\nlayer hat\nall: dye"
  add_item(tab, "{start} M0 60 L10 70 L-20 70Z")
  cap = css(".cel[aria-label='Cap: hat'] path")
  triangle = tab.bounding_box(cap)
  for path in [
    "M0 60 L1e1 70 L-20 70Z",
    "M0 60 L+10 70 L-20 70Z",
    "M0 60 L100E-1 7e+1 L-20 70Z",
    "m0 60 10 10 -30 0z",
  ] {
    revise(tab, "Cap", _ => "{start} {path}")
    expect first_path(tab, "Cap: hat", "d") == path and tab.bounding_box(cap) == triangle
    expect exported(tab, "SVG, from four sides").count(`<path d="` + path + `"`) == 4
  }
}

test "a comment with a colon at the end of a layer line saves, and draws nothing" {
  set_time_limit(120s)
  tab = open_tab("/#{hooded_braids}")
  heading = "{tucked_heading} # front: nothing"
  add_lines(tab, "Head", "Twin braids", heading)
  expect tab.count(css("dialog")) == 0
  expect tab.texts(css(".problem header button")) == ["front", "right", "back", "left"]
  tab.click("Draw it")
  tab.press("x")
  lines = tab.value("Item text").lines().map(line => "{line}")
  expect lines.filter(line => line.starts_with(tucked_heading)) == [heading]
  expect lines[lines.size - 4] == heading and lines.last() == "  x"
}
