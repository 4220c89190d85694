// Items that were made in different browsers can have one tag. Each browser here has one XHAT.
import test_tabs { BrowserTab, css, open_tab }
import ../app
import ../rules/reading/item_text { read_item }
import ./helpers/fixtures { bare }
import ./helpers/steps { add_item, code_on, discard_draft, drawn, exported, revise, wear_code }
import ./helpers/stored { plant_item_from_before_ids }

with test_tabs

const pirate = "item XHAT Pirate hat\nslot head\nlayer hat\nall: dye box -50 40 100 25"
const straw = "item XHAT Straw hat\nslot head\nlayer hat\nall: dye oval 0 55 60 10"
const captain = "item XHAT Captain's hat\nslot head\nlayer hat\nall: dye box -55 35 110 30"
const not_that_hat = "That code's XHAT is a different item from the XHAT in this wardrobe."

fn open_bare(browser: Str) -> BrowserTab { open_tab("/#{bare}", browser: browser) }

fn shown_by_edit(tab: BrowserTab, name: Str) -> Text {
  tab.click("Edit {name}")
  text = tab.value("Item text")
  tab.click("Close")
  text
}

// This starts from a bare figure, so a refused code can't pass for one that was worn.
fn expect_worn(tab: BrowserTab, code: Str, name: Str) {
  wear_code(tab, bare)
  wear_code(tab, code)
  expect drawn(tab).has("{name}: hat")
}

fn expect_refused(tab: BrowserTab, code: Str) {
  before = (code_on(tab), drawn(tab))
  wear_code(tab, code)
  expect tab.texts(css(".refusal")) == [not_that_hat]
  expect (code_on(tab), drawn(tab)) == before
}

test "a code or a link is refused where its tag belongs to a different item" {
  set_time_limit(120s)
  (a, b) = (open_bare("A"), open_bare("B"))
  add_item(a, pirate)
  add_item(b, straw)
  (pirate_code, straw_code) = (code_on(a), code_on(b))
  expect_refused(a, straw_code)

  // With its own hat off, B would show it if the code put that on.
  wear_code(b, bare)
  expect_refused(b, pirate_code)
  b.visit("/#{pirate_code}")
  expect b.has_text(css(".toast"), "The link's outfit wasn't put on. {not_that_hat}")
  expect code_on(b) == bare
}

test "a copy and a complete rewrite are the same item, and Edit refuses it over another" {
  set_time_limit(300s)
  (a, b, c) = (open_bare("A"), open_bare("B"), open_bare("C"))
  add_item(a, pirate)
  add_item(b, straw)
  (pirate_code, straw_code) = (code_on(a), code_on(b))
  add_item(c, shown_by_edit(a, "Pirate hat"))
  expect_worn(c, pirate_code, "Pirate hat")
  revise(a, "Pirate hat", _ => captain)
  a.reload()
  expect drawn(a).has("Captain's hat: hat")
  expect exported(a, "Text, for the artist").starts_with("Share code: {code_on(a)}\n")
  expect_worn(a, pirate_code, "Captain's hat")
  expect_worn(c, code_on(a), "Pirate hat")
  expect_worn(a, code_on(c), "Captain's hat")

  b.click("Edit Straw hat")
  b.type("Item text", shown_by_edit(a, "Captain's hat"))
  expect b.texts(css(".mistake"))
    == ["Line 5: This is the text of a different item that's also tagged XHAT."]
  expect b.is_disabled("Save to wardrobe")
  discard_draft(b)
  expect_worn(b, straw_code, "Straw hat")
}

test "a code of built-in items is spelled the same after a revision" {
  set_time_limit(120s)
  code = "SKIN1-HOOD3-CAPE0-03"
  tab = open_tab("/#{code}")
  expect code_on(tab) == code
  revise(tab, "Hood", _ => pirate.replace("XHAT", "HOOD"))
  expect code_on(tab) == code
  expect_worn(tab, code, "Pirate hat")
  expect code_on(tab) == code
}

test "an item from before there were ids keeps its codes, and its copies open each other's" {
  set_time_limit(300s)
  (a, b, c, old_code) = (open_bare("A"), open_bare("B"), open_bare("C"), "SKIN1-XHAT9-36")
  plant_item_from_before_ids(a, pirate)
  expect_worn(a, old_code, "Pirate hat")
  shown_code = code_on(a)
  add_item(b, shown_by_edit(a, "Pirate hat"))
  revise(a, "Pirate hat", _ => captain)
  add_item(c, shown_by_edit(a, "Captain's hat"))
  for code in [old_code, shown_code, code_on(a), code_on(b), code_on(c)] {
    expect_worn(a, code, "Captain's hat")
    expect_worn(b, code, "Pirate hat")
  }
}

test "the text that Draw it shows is the same item too" {
  set_time_limit(120s)
  (a, b) = (open_tab("/#SKIN1-LONG1-HOOD3-68", browser: "A"), open_bare("B"))
  add_item(a, "item XBOB Bob\nslot hair\nlayer back_hair\nall: dye oval 0 110 50 30")
  a.click("Draw it")
  add_item(b, a.value("Item text"))
  wear_code(b, code_on(a))
  expect b.count(css(".refusal")) == 0 and code_on(b) == code_on(a)
}

// How B came by its hat. A made the Pirate hat, and then rewrote it as the Captain's.
table Origin         | is_the_same_item: Bool {
  own_text           | false
  nearly_the_same    | false
  own_slot           | false
  same_text          | true
  copied_first       | true
  copied_revision    | true
  copied_and_changed | true
}

test "codes and texts pass between two browsers just when they have the same item" {
  set_time_limit(300s)
  origin = each(Origin.all)
  (a, b) = (open_bare("A"), open_bare("B"))
  add_item(a, pirate)
  (pirate_code, first_text) = (code_on(a), shown_by_edit(a, "Pirate hat"))
  revise(a, "Pirate hat", _ => captain)
  (latest_code, latest_text) = (code_on(a), shown_by_edit(a, "Captain's hat"))
  text: Text = match origin {
    :own_text => straw
    :nearly_the_same => pirate.replace("100", "101")
    :own_slot => pirate.replace("head", "face")
    :same_text => pirate
    :copied_first => first_text
    :copied_revision => latest_text
    :copied_and_changed => "{first_text.replace("Pirate", "Felt")}\nhide ears"
  }

  add_item(b, text)
  (name, their_code) = (read_item(text).name, code_on(b))
  if origin.is_the_same_item {
    for code in [pirate_code, latest_code] { expect_worn(b, code, name) }
    expect_worn(a, their_code, "Captain's hat")
  } else {
    for code in [pirate_code, latest_code] { expect_refused(b, code) }
    expect_refused(a, their_code)
  }

  b.click("Edit {name}")
  b.type("Item text", latest_text)
  expect b.is_disabled("Save to wardrobe") == not origin.is_the_same_item
}
