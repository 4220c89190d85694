// Items that are never worn together.
import test_tabs { BrowserTab, css, open_tab }
import ../app
import ../catalog
import ./helpers/fixtures { hood_named }
import ./helpers/steps { add_lines, code_on, drawn, first_path, pick, save, wear_code }
import ./helpers/stored { plant_items }

with test_tabs

test "no built-in item has the line" {
  expect catalog.stock().items.all((_, item) => item.never_with.is_empty())
  expect catalog.body().never_with.is_empty()
}

test "the workshop refuses a bad line by its number, and points out a tag that no item has" {
  set_time_limit(120s)
  tab = open_tab("/")
  tab.click("Edit Hood")
  expect tab.has_text(css("dialog dl"), "never with RUFF QUIV")
  for (line, complaint) in [
    ("never with", "Write “never with” and a tag or more, as in “never with RUFF”."),
    ("never with Ruff", "“Ruff” isn't a tag. A tag is four capitals, such as RUFF."),
    ("never with RUFFS", "“RUFFS” isn't a tag. A tag is four capitals, such as RUFF."),
    ("never with HOOD", "HOOD is this item's own tag."),
  ] {
    tab.type("Item text", "{hood_named("Hood")}\n{line}\ndye moss")
    expect tab.texts(css(".mistake")) == ["Line 3: {complaint}"]
    expect tab.is_disabled("Save to wardrobe")
  }

  tab.type("Item text", "{hood_named("Hood")}\nnever with RUFF")
  expect tab.count(css(".unknown-tags")) == 0
  tab.type("Item text", "{hood_named("Hood")}\nnever with RUFF XCOL")
  expect tab.texts(css(".unknown-tags"))
    == ["No item here has the tag XCOL. That's fine if a teammate's item does."]
  expect tab.count(css(".mistake")) == 0 and not tab.is_disabled("Save to wardrobe")
}

// The newest toast's words, without its button.
fn last_notice(tab: BrowserTab) -> Text? {
  tab.texts(css("[data-kind=info]")).first()?.replace(" ×", "")
}

const hooded = "SKIN1-LONG1-HOOD3-68"
const ruffed = "SKIN1-LONG1-RUFF9-46"

test "either item of a pair takes the other off, in one step, and after a reload too" {
  set_time_limit(240s)
  tab = open_tab("/")
  add_lines(tab, "Head", "Hood", "never with RUFF")
  for _ in 0..2 {
    wear_code(tab, hooded)
    pick(tab, "Extras", ["Ruff"])
    expect code_on(tab) == ruffed and tab.count(css(".verdict.fits")) == 1
    expect last_notice(tab) == "Took off Hood, which is never worn with Ruff."
    tab.click("Undo")
    expect code_on(tab) == hooded
    tab.click("Redo")
    expect code_on(tab) == ruffed
    pick(tab, "Head", ["Hood"])
    expect code_on(tab) == hooded
    expect last_notice(tab) == "Took off Ruff, which is never worn with Hood."
    tab.reload()
  }
}

test "an item takes off all that it names, in one line or in two" {
  set_time_limit(120s)
  tab = open_tab("/")
  lines = each("never with HOOD RUFF", "never with HOOD\nnever with RUFF")
  add_lines(tab, "Head", "Twin braids", lines)
  wear_code(tab, "SKIN1-HOOD3-RUFF9-48")
  pick(tab, "Head", ["Twin braids"])
  expect code_on(tab) == "SKIN1-BRAD2-68"
  expect last_notice(tab) == "Took off Hood and Ruff, which are never worn with Twin braids."
  tab.click("Undo")
  expect code_on(tab) == "SKIN1-HOOD3-RUFF9-48"
}

test "what's stowed comes off too, and takes the other off when it's put on" {
  set_time_limit(120s)
  tab = open_tab("/")
  add_lines(tab, "Extras", "Cape", "never with SWRD")
  wear_code(tab, "SKIN1-LAMP2-SWRD2-84")
  pick(tab, "Extras", ["Cape"])
  expect code_on(tab) == "SKIN1-CAPE0-LAMP2-27"
  pick(tab, "Gear", ["Sword"])
  expect code_on(tab) == "SKIN1-LAMP2-SWRD2-84"
}

test "saving a new item takes off what named its tag, as its preview shows" {
  set_time_limit(120s)
  tab = open_tab("/")
  add_lines(tab, "Head", "Hood", "never with XCOL")
  wear_code(tab, hooded)
  collar = "item XCOL Collar\nslot neck\nlayer collar\nall: dye box -20 125 40 10"
  tab.click("New item")

  // The Hood would lack this alternate, if it were still on.
  tab.type("Item text", "{collar}\nswap hat face for low")
  expect tab.texts(css(".preview p"))
    == ["Missing alternate. Body has no “low” face, which Collar needs. (front, right, left)"]
  save(tab, collar)
  expect code_on(tab).starts_with("SKIN1-LONG1-XCOL9-") and not drawn(tab).has("Hood: hat")
  expect last_notice(tab) == "Took off Hood, which is never worn with Collar."
}

test "an old code still gives its outfit, and a pair that's on stays through other changes" {
  set_time_limit(120s)
  both = "SKIN1-HOOD3-RUFF9-48"
  tab = open_tab("/#{both}")
  layers = drawn(tab)
  add_lines(tab, "Head", "Hood", "never with RUFF")
  expect code_on(tab) == both
  pick(tab, "Head", ["Long hair"])
  expect code_on(tab).starts_with("SKIN1-LONG1-HOOD3-RUFF9-") and last_notice(tab) is none
  wear_code(tab, both)
  tab.reload()
  expect code_on(tab) == both and drawn(tab) == layers
}

test "300 presses of Surprise never put the Hood with a cloak, and each turns up" {
  set_time_limit(240s)
  tab = open_tab("/")
  plant_items(tab, ["{catalog.stock().items["HOOD"].source}\nnever with CAPE FURS PNCH"])
  var codes = List<Text>()
  for _ in 0..300 {
    tab.click("Surprise")
    codes.push(code_on(tab))
  }

  expect codes.any(code => code.contains("HOOD"))
  for cloak in ["CAPE", "FURS", "PNCH"] {
    expect codes.any(code => code.contains(cloak))
    expect not codes.any(code => code.contains(cloak) and code.contains("HOOD"))
  }
}

test "the preview of a worn item has its own dye, and keeps on what it's never worn with" {
  set_time_limit(120s)
  code = "SKIN1-LONG1-HOOD7-RUFF9-64"
  tab = open_tab("/#{code}")
  tab.click("Edit Hood")
  tab.press_in("Item text", "control+end")
  tab.paste("Item text", "\nnever with RUFF")
  (moss, plum) = ("#5f9150ff", "#85509aff")
  expect first_path(tab, "Hood: hat", "fill") == plum
  hood = css(".preview .portrait:first-child g:last-child > path:first-child")
  expect tab.attribute(hood, "fill") == moss
  expect tab.texts(css(".preview p")) == [
    "Contradictory swaps. Hood wants “Long hair: back hair” tucked. Ruff wants “Long hair: back hair” pinned. (all directions)",
  ]
  tab.click("Save to wardrobe")
  expect tab.count(css("dialog")) == 0 and code_on(tab) == code
}
