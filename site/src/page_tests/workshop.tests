// What the workshop refuses, previews and saves.
import test_tabs { css, open_tab }
import ../app
import ./helpers/fixtures { bare, cap }
import ./helpers/steps { add_item, exported, first_path, revise, save, wear_code }
import ./helpers/stored { plant_item_from_before_ids, plant_items }

with test_tabs

test "nothing that would change an old code's meaning can be saved" {
  set_time_limit(120s)
  tab = open_tab("/")
  tab.click("Edit Hood")
  tab.type("Item text", "item COWL Hood\nslot head")
  expect tab.texts(css(".mistake"))
    == ["Line 1: Share codes rely on this item's tag, so it has to stay HOOD."]
  tab.type("Item text", "item HOOD Hood\nslot neck")
  expect tab.texts(css(".mistake"))
    == ["Line 2: Share codes rely on this item's slot, so it has to stay head."]
  expect tab.is_disabled("Save to wardrobe")
  tab.click("Restore the original")
  tab.click("Discard")
  tab.click("Close")
  tab.click("New item")
  tab.type("Item text", "item HOOD Bonnet\nslot head")
  expect tab.texts(css(".mistake")) == ["Line 1: HOOD is already the tag of Hood."]
  tab.type("Item text", "item BODY Bonnet\nslot head")
  expect tab.has_text(css(".mistake"), "Start your tag with X")
}

test "the preview tries an item in the hand, even while a lantern would stow it" {
  set_time_limit(120s)
  tab = open_tab("/")
  tab.click("New item")
  tab.type("Item text", "item XWND Wand\nslot right_hand\nswap face for lit")
  expect tab.texts(css(".preview p"))
    == ["Missing alternate. Body has no “lit” face, which Wand needs. (front, right, left)"]
}

const broken_cap =
  "item XBAD Cap\nslot head\nlayer hat\nall: dye M-62 72 C-60 0 60 0 62 Q0 64 -62 72Z"

test "a path that has lost a number can't be saved" {
  set_time_limit(120s)
  tab = open_tab("/")
  tab.click("New item")
  tab.type("Item text", broken_cap)
  expect tab.texts(css(".mistake"))
    == ["Line 4: In this path, “C-60 0 60 0 62” has 5 numbers, but C takes 6 at a time."]
  expect tab.is_disabled("Save to wardrobe")
}

test "an item that was saved with a broken path is still worn, and its next save has to mend it" {
  set_time_limit(120s)
  (tab, code) = (open_tab("/"), "SKIN1-XBAD9-84")
  plant_item_from_before_ids(tab, broken_cap)
  expect tab.is_visible("Cap") and not tab.has_text(css(".racks"), "couldn't be read")
  wear_code(tab, code)
  expect first_path(tab, "Cap: hat", "d") == "M-62 72 C-60 0 60 0 62 Q0 64 -62 72Z"
  tab.click("Edit Cap")
  expect tab.has_text(css(".mistake"), "Line 4: ") and tab.is_disabled("Save to wardrobe")
  save(tab, tab.value("Item text").replace("Q", "72 Q"))
  tab.click("Cap")
  wear_code(tab, code)
  expect first_path(tab, "Cap: hat", "d") == "M-62 72 C-60 0 60 0 62 72 Q0 64 -62 72Z"
}

test "a path from a drawing program is drawn as SVG says, and exported as it was written" {
  set_time_limit(120s)
  tab = open_tab("/#{bare}")
  start = "item XCAP Cap\nslot head\nlayer hat\nall: dye"
  add_item(tab, "{start} M0 60 L10 70 L-20 70Z")
  outline = css(".cel[aria-label='Cap: hat'] path")
  triangle = tab.bounding_box(outline)
  for path in [
    "M0 60 L1e1 70 L-20 70Z",
    "M0 60 L+10 70 L-20 70Z",
    "M0 60 L100E-1 7e+1 L-20 70Z",
    "m0 60 10 10 -30 0z",
  ] {
    revise(tab, "Cap", _ => "{start} {path}")
    expect first_path(tab, "Cap: hat", "d") == path and tab.bounding_box(outline) == triangle
    expect exported(tab, "SVG, from four sides").count(`<path d="` + path + `"`) == 4
  }
}

test "a line that can't be read is named before a wrong tag, and that before a broken path" {
  set_time_limit(120s)
  tab = open_tab("/")
  broken = cap.replace("box -20 40 40 10", "M0 60 L10")
  unreadable = "{broken}\nall: dye M0 60 X10 70"
  tab.click("New item")
  for (text, complaint) in [
    (copy broken, "Line 4: In this path, “L10” has 1 number, but L takes 2 at a time."),
    (copy unreadable, "Line 5: In this path, “X” isn't a command or a number."),
    (
      "# mine\n{broken.replace("XCAP", "MCAP")}",
      "Line 2: Start your tag with X, so that no built-in item can clash with it.",
    ),
  ] {
    tab.type("Item text", text)
    expect tab.texts(css(".mistake")) == [complaint] and tab.is_disabled("Save to wardrobe")
  }

  plant_items(tab, [unreadable])
  expect tab.has_text(css(".racks"), "These saved items couldn't be read: XCAP.")
}
