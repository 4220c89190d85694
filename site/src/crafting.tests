// The editor needs a real browser, so these tests run in Chromium and are given more time.
import json
import test_tabs { TabStorageArea, css, open_tab }
import ./app
import ./page_tests/helpers/fixtures { bare, hooded_braids, mask }
import ./page_tests/helpers/steps {
  add_item, add_lines, check_rows, check_wardrobe, code_on, discard_draft, drawn, exported,
  first_path, pick, revise, save, save_at_caret, wear_code,
}
import ./page_tests/helpers/stored { plant_item_from_before_ids, plant_items }

with test_tabs

test "a code from before an item was added gives the same figure afterward" {
  set_time_limit(120s)
  tab = open_tab("/")
  (old_code, old_layers) = (code_on(tab), drawn(tab))
  tab.click("New item")
  tab.click("Save to wardrobe")
  tab.reload()
  expect drawn(tab).has("Toadstool cap: hat")
  wear_code(tab, old_code)
  expect code_on(tab) == old_code and drawn(tab) == old_layers
}

test "a retired item leaves the racks, but its codes still work" {
  set_time_limit(120s)
  tab = open_tab("/")
  add_item(tab, mask)
  masked = code_on(tab)
  expect tab.is_visible("Mask")
  revise(tab, "Mask", _ => "{mask}\nretired")
  expect not tab.is_visible("Mask") and drawn(tab).has("Body: face")
  wear_code(tab, masked)
  expect drawn(tab).has("Mask: eyewear") and not drawn(tab).has("Body: face")
}

test "nothing that would change an old code's meaning can be saved" {
  set_time_limit(120s)
  tab = open_tab("/")
  tab.click("Edit Hood")
  tab.type("Item text", "item COWL Hood\nslot head")
  expect tab.texts(css(".mistake"))
    == ["Line 1: Share codes rely on this item's tag, so it has to stay HOOD."]
  tab.type("Item text", "item HOOD Hood\nslot neck")
  expect tab.texts(css(".mistake"))
    == ["Line 2: Share codes rely on this item's slot, so it has to stay head."]
  expect tab.is_disabled("Save to wardrobe")
  tab.click("Restore the original")
  tab.click("Discard")
  tab.click("Close")
  tab.click("New item")
  tab.type("Item text", "item HOOD Bonnet\nslot head")
  expect tab.texts(css(".mistake")) == ["Line 1: HOOD is already the tag of Hood."]
  tab.type("Item text", "item BODY Bonnet\nslot head")
  expect tab.has_text(css(".mistake"), "Start your tag with X")
}

test "a missing alternate can be filled in from its card" {
  set_time_limit(120s)
  tab = open_tab("/")
  pick(tab, "Head", ["Ponytail"])
  tab.click("Hair in teal")
  before = code_on(tab)
  tab.click("Draw it")
  expect tab.is_focused("Item text")
  for key in "side back: nothing".chars {
    tab.press(if key == ' ' { "space" } else { "{key}" })
  }

  place = """
    layer back_hair as tucked
      # Give each missing direction a shape, as in “front: dye oval 0 88 40 37”,
      # or say that nothing shows from there, as in “back: nothing”.
      side back: nothing
      front: nothing
    layer hair as
    """
  expect tab.value("Item text").contains(place)
  tab.click("Save to wardrobe")
  expect tab.count(css(".verdict.fits")) == 1 and code_on(tab) == before
}

const tucked_heading = "layer back_hair as tucked"

test "saving with no change draws nothing, and leaves one place for the alternate" {
  set_time_limit(120s)
  tab = open_tab("/#{hooded_braids}")
  tab.click("Draw it")
  tab.click("Save to wardrobe")
  expect tab.texts(css(".verdict")) == ["0 contradictions, 1 missing alternate"]
  expect tab.texts(css(".problem header button")) == ["front", "right", "back", "left"]
  tab.click("Draw it")
  expect tab.value("Item text").lines().count(line => line == tucked_heading) == 1
}

test "each direction stays missing, wherever it's shown, until the artist deals with it" {
  set_time_limit(300s)
  tab = open_tab("/#{hooded_braids}")
  (braids, oval) = ("Twin braids: back hair", "M-30 120 a30 10 0 1 0 60 0 a30 10 0 1 0 -60 0Z")
  tab.click("Draw it")
  save_at_caret(tab, "front: dye oval 0 120 30 10")
  expect first_path(tab, braids, "d") == oval
  expect tab.texts(css(".problem header button")) == ["right", "back", "left"]
  for facing in ["Right", "Back", "Left"] {
    tab.click(facing)
    expect first_path(tab, braids, "fill") == "#ff2bd6ff"
  }

  expect exported(tab, "Text, for the artist")
    .contains("Missing alternates:\n  {braids}, tucked, for Hood (right, back, left)\n")
  report = json.parse(exported(tab, "JSON, for the game"))
  var lacking = List<Text>()
  for facing in report.at("missing_alternates").item(0).at("facings").items() {
    lacking.push(facing.text())
  }

  expect lacking == ["right", "back", "left"]
  _ = check_wardrobe(tab)
  expect check_rows(tab)[3]
    == "Twin braids has no “tucked” back hair, which Hood needs. (right, back, left)"
  tab.click("Close")

  tab.click("Draw it")
  save_at_caret(tab, "side back: nothing")
  expect tab.count(css(".verdict.fits")) == 1 and code_on(tab) == hooded_braids
  for facing in ["Right", "Back", "Left"] {
    tab.click(facing)
    expect not drawn(tab).has(braids)
  }

  tab.click("Front")
  expect first_path(tab, braids, "d") == oval
}

test "a saved “nothing” counts, whatever comment is above it" {
  set_time_limit(120s)
  tab = open_tab("/#{hooded_braids}")
  source = """
    item BRAD Twin braids
    slot hair
    {tucked_heading}
      # Replace “nothing” with a shape, unless nothing should show.
      front right back left: nothing
    layer back_hair
      all: dye oval 0 120 9 9
    """
  plant_item_from_before_ids(tab, source)
  expect tab.count(css(".verdict.fits")) == 1 and not drawn(tab).has("Twin braids: back hair")
}

test "the preview names a draft's problems, and closing asks before it's lost" {
  set_time_limit(120s)
  tab = open_tab("/")
  tab.click("New item")
  tab.type("Item text", "{mask}\nswap shirt for torn")
  expect tab.has_text(css(".preview"), "Tunic has no “torn” shirt, which Mask needs.")
  tab.click("Close")
  tab.click("Keep editing")
  expect tab.value("Item text").starts_with(mask)
  discard_draft(tab)
  expect tab.count(css("dialog")) == 0 and not tab.is_visible("Mask")
}

test "the preview tries an item in the hand, even while a lantern would stow it" {
  set_time_limit(120s)
  tab = open_tab("/")
  tab.click("New item")
  tab.type("Item text", "item XWND Wand\nslot right_hand\nswap face for lit")
  expect tab.texts(css(".preview p"))
    == ["Missing alternate. Body has no “lit” face, which Wand needs. (front, right, left)"]
}

test "two tabs can't give one tag to two items" {
  set_time_limit(120s)
  (tab, other) = (open_tab("/"), open_tab("/"))
  other.click("New item")
  other.type("Item text", "item XMSK Musket\nslot back")
  add_item(tab, mask)
  expect other.texts(css(".mistake")) == ["Line 1: XMSK is already the tag of Mask."]
}

test "a draft stays open if it couldn't be saved, and can be saved later" {
  set_time_limit(120s)
  tab = open_tab("/")
  tab.set_storage_full(true)
  add_item(tab, mask)
  expect tab.value("Item text") == mask
  tab.set_storage_full(false)
  tab.click("Save to wardrobe")
  expect drawn(tab).has("Mask: eyewear")
}

test "a saved item that can no longer be read is reported" {
  set_time_limit(120s)
  tab = open_tab("/")
  plant_items(tab, ["item XMSK Mask"], area: each(TabStorageArea.local, :unsent))
  expect tab.has_text(css(".racks"), "These saved items couldn't be read: XMSK.")
}

const broken_cap =
  "item XBAD Cap\nslot head\nlayer hat\nall: dye M-62 72 C-60 0 60 0 62 Q0 64 -62 72Z"

test "a path that has lost a number can't be saved" {
  set_time_limit(120s)
  tab = open_tab("/")
  tab.click("New item")
  tab.type("Item text", broken_cap)
  expect tab.texts(css(".mistake"))
    == ["Line 4: In this path, “C-60 0 60 0 62” has 5 numbers, but C takes 6 at a time."]
  expect tab.is_disabled("Save to wardrobe")
}

test "an item that was saved with a broken path is still worn, and its next save has to mend it" {
  set_time_limit(120s)
  (tab, code) = (open_tab("/"), "SKIN1-XBAD9-84")
  plant_item_from_before_ids(tab, broken_cap)
  expect tab.is_visible("Cap") and not tab.has_text(css(".racks"), "couldn't be read")
  wear_code(tab, code)
  expect first_path(tab, "Cap: hat", "d") == "M-62 72 C-60 0 60 0 62 Q0 64 -62 72Z"
  tab.click("Edit Cap")
  expect tab.has_text(css(".mistake"), "Line 4: ") and tab.is_disabled("Save to wardrobe")
  save(tab, tab.value("Item text").replace("Q", "72 Q"))
  tab.click("Cap")
  wear_code(tab, code)
  expect first_path(tab, "Cap: hat", "d") == "M-62 72 C-60 0 60 0 62 72 Q0 64 -62 72Z"
}

test "a path from a drawing program is drawn as SVG says, and exported as it was written" {
  set_time_limit(120s)
  tab = open_tab("/#{bare}")
  start = "item XCAP Cap\nslot head\nlayer hat\nall: dye"
  add_item(tab, "{start} M0 60 L10 70 L-20 70Z")
  cap = css(".cel[aria-label='Cap: hat'] path")
  triangle = tab.bounding_box(cap)
  for path in [
    "M0 60 L1e1 70 L-20 70Z",
    "M0 60 L+10 70 L-20 70Z",
    "M0 60 L100E-1 7e+1 L-20 70Z",
    "m0 60 10 10 -30 0z",
  ] {
    revise(tab, "Cap", _ => "{start} {path}")
    expect first_path(tab, "Cap: hat", "d") == path and tab.bounding_box(cap) == triangle
    expect exported(tab, "SVG, from four sides").count(`<path d="` + path + `"`) == 4
  }
}

test "a comment with a colon at the end of a layer line saves, and draws nothing" {
  set_time_limit(120s)
  tab = open_tab("/#{hooded_braids}")
  heading = "{tucked_heading} # front: nothing"
  add_lines(tab, "Head", "Twin braids", heading)
  expect tab.count(css("dialog")) == 0
  expect tab.texts(css(".problem header button")) == ["front", "right", "back", "left"]
  tab.click("Draw it")
  tab.press("x")
  lines = tab.value("Item text").lines().map(line => "{line}")
  expect lines.filter(line => line.starts_with(tucked_heading)) == [heading]
  expect lines[lines.size - 4] == heading and lines.last() == "  x"
}
