// Check wardrobe's list, and its buttons and exports.
import json
import test_tabs { BrowserTab, css, open_tab, wait }
import ../app
import ../catalog
import ./helpers/fixtures { hooded_braids }
import ./helpers/steps {
  add_item, add_lines, check_rows, check_summary, check_wardrobe, code_on, edit_item, exported,
  revise, save_at_caret, wear_code, wear_example,
}
import ./helpers/stored { plant_items }

with test_tabs

const tabard_loop = "Tabard puts vest over belt. Sash puts belt over pendant. Long scarf puts pendant over vest. (front)"

const built_in_rows: List<Text> = [
  "Fur cloak puts cloak over pack. Quiver puts pack over cloak. (back)",
  tabard_loop,
  "Hood wants back hair tucked, and Ruff wants it pinned, for Long hair, Twin braids, Ponytail and Big curls. (all directions)",
  "Twin braids has no “tucked” back hair, which Hood needs. (all directions)",
  "Twin braids has no “pinned” back hair, which Ruff needs. (all directions)",
  "Ponytail has no “tucked” back hair, which Hood needs. (right, back, left)",
  "Robe has no “carrying” right sleeve, which Great lantern and Treasure chest need. (all directions)",
  "Robe has no “carrying” left sleeve, which Great lantern and Treasure chest need. (all directions)",
  "Gauntlets has no “carrying” right glove, which Great lantern and Treasure chest need. (right, left)",
  "Gauntlets has no “carrying” left glove, which Great lantern and Treasure chest need. (right, left)",
]

// Presses a button in the one row that shows these words.
fn press_in_row(tab: BrowserTab, words: Str, button: Str) {
  at = check_rows(tab).find_where(row => row.contains(words)) else panic("no such row")
  tab.click(css("tbody tr:nth-child({at + 1}) button", text: button))
}

// The rows beyond the built-in wardrobe's, which all have to be there too.
fn new_rows(tab: BrowserTab) -> List<Text> {
  rows = check_rows(tab)
  expect rows.filter(row => built_in_rows.has(row)) == built_in_rows
  rows.filter(row => not built_in_rows.has(row))
}

// The text and the JSON.
fn exports(tab: BrowserTab) -> (Text, Text) {
  tab.click("Download text")
  tab.click("Download JSON")
  files = tab.downloads().reversed()
  (files[1].text(), files[0].text())
}

fn codes_in(report: Str) -> List<Text> {
  var codes = List<Text>()
  for row in json.parse(report).at("rows").items() {
    codes.push(row.at("try_on").at("share_code").text())
  }

  codes
}

fn tags_on(tab: BrowserTab) -> List<Text> {
  groups = code_on(tab).split('-').list().map(group => "{group}")
  groups[1..groups.size - 1].map(group => "{group.first_bytes(4)}")
}

test "the built-in wardrobe has 3 contradictions and 7 drawings" {
  tab = open_tab("/")
  expect check_wardrobe(tab) == "3 contradictions and 7 drawings to make."
  expect check_rows(tab) == built_in_rows
  expect tab.texts(css(".left-out p")) == ["Nothing is left out."]
  expect tab.texts(css("tbody tr > :first-child"))[1..4]
    == ["Contradictory order", "Contradictory swaps", "Missing alternate"]
  press_in_row(tab, "Fur cloak", "Try on")
  expect tab.texts(css(".verdict")) == ["1 contradiction, 0 missing alternates"]
  expect tab.attribute("Back", "aria-pressed") == "true"
}

test "a search finds an item's rows, Try on wears just what a loop takes, and Undo goes back" {
  set_time_limit(120s)
  tab = open_tab("/")
  wear_example(tab, "Knight")
  knight = code_on(tab)
  tab.click("Back")
  _ = check_wardrobe(tab)
  tab.type(css("dialog input[type=search]"), "Treasure chest")
  expect check_rows(tab) == built_in_rows[6..]
  (text, report) = exports(tab)
  expect built_in_rows.all(row => text.contains("\n  {row}\n    Try on: SKIN"))
  expect text.contains("{tabard_loop}\n    Try on: SKIN1-TABD0-SCRF2-SASH7-26\n")
  expect codes_in(report).size == 10 and codes_in(report)[1] == "SKIN1-TABD0-SCRF2-SASH7-26"
  tab.type(css("dialog input[type=search]"), "")
  expect check_rows(tab) == built_in_rows and code_on(tab) == knight
  press_in_row(tab, "Tabard", "Try on")
  expect code_on(tab) == "SKIN1-TABD0-SCRF2-SASH7-26"
  expect tab.attribute("Front", "aria-pressed") == "true"
  expect "{tab.texts(css(".problem p")).join(" ")} (front)" == tabard_loop
  tab.click("Undo")
  expect code_on(tab) == knight
}

test "Undo goes no further back if the row's outfit was already on" {
  tab = open_tab("/#SKIN1-TABD0-SCRF2-SASH7-26")
  _ = check_wardrobe(tab)
  press_in_row(tab, "Tabard", "Try on")
  tab.click("Undo")
  expect code_on(tab) == "SKIN1-TABD0-SCRF2-SASH7-26"
}

test "a loop of one's own rules is found though it takes five items" {
  set_time_limit(120s)
  tab = open_tab("/")
  tab.click("Rules")
  tab.type("Goes", "over")
  for (part, other) in [("hat", "shoes"), ("eyewear", "hat"), ("shirt", "eyewear")] {
    tab.type("Part", part)
    tab.type("Other part", other)
    tab.click("Add rule")
  }

  _ = check_wardrobe(tab)
  words = "Your rule puts hat over shoes. Tall boots puts shoes over trousers. Striped shirt puts shirt under trousers. Your rule puts shirt over eyewear. Your rule puts eyewear over hat."
  expect new_rows(tab) == ["{words} (front, right, left)"]
  (text, report) = exports(tab)
  expect text.ends_with(
    "Rules added:\n  Your rule puts hat over shoes.\n  Your rule puts eyewear over hat.\n  Your rule puts shirt over eyewear.\n"
  )
  expect json.parse(report).at("rules_added").item(2).text() == "Your rule puts shirt over eyewear."
  press_in_row(tab, "Your rule", "Try on")
  expect tags_on(tab) == ["HOOD", "SPEC", "SAIL", "TROU", "BOOT"]
  expect tab.texts(css(".problem p")).join(" ") == words
}

test "what's stowed or hidden makes no row" {
  set_time_limit(180s)
  tab = open_tab("/")
  add_item(
    tab,
    "item XLMP Beacon\nslot both_hands\nswap right_prop for lit\nlayer carried\nall: dye box -15 170 30 30",
  )
  shawl = "item XSHL Shawl\nslot neck\nhide hat\nrule hat under head\nlayer collar\nall: dye box -20 125 40 10"
  add_item(tab, shawl)
  _ = check_wardrobe(tab)
  expect check_rows(tab) == built_in_rows
  tab.click("Close")
  tab.click("Extras")
  revise(tab, "Shawl", _ => shawl.replace("hide hat\n", ""))
  _ = check_wardrobe(tab)
  expect new_rows(tab) == ["Shawl puts hat under head. Body puts head under hat. (all directions)"]
}

test "a layer that only a swap brings out can make a loop" {
  set_time_limit(180s)
  tab = open_tab("/")
  add_item(
    tab,
    "item XFIN Fin\nslot armor\nrule vest under torso\nlayer vest as raised\nback: dye box -10 140 20 40",
  )
  _ = check_wardrobe(tab)
  expect check_rows(tab) == built_in_rows
  tab.click("Close")
  add_item(
    tab,
    "item XCRD Cord\nslot gloves\nswap vest for raised\nlayer strap\nall: dye box -20 150 40 4",
  )
  _ = check_wardrobe(tab)
  expect new_rows(tab) == [
    "Fin puts vest under torso. Body puts torso under vest. (back)",
    "Jerkin has no “raised” vest, which Cord needs. (all directions)",
    "Tabard has no “raised” vest, which Cord needs. (all directions)",
    "Plate armor has no “raised” vest, which Cord needs. (all directions)",
  ]
  press_in_row(tab, "Fin puts", "Try on")

  // Each of the artist's items is followed by its id.
  tags = tags_on(tab)
  expect tags.size == 4 and tags[0] == "XFIN" and tags[2] == "XCRD"
  expect tab.attribute("Back", "aria-pressed") == "true" and tab.count(css(".contradiction")) == 1
}

test "the check shows that it's working, and can be closed meanwhile" {
  tab = open_tab("/")
  tab.click("Check wardrobe")
  wait(50ms)
  expect tab.is_visible("Checking every outfit…") and tab.count(css(".summary")) == 0
  tab.click("Close")
  wait(30s)
  expect tab.count(css("dialog")) == 0
  expect check_wardrobe(tab) == "3 contradictions and 7 drawings to make."
  expect not tab.is_visible("Checking every outfit…")
}

test "the check starts again when another tab changes a rule, even while it's working" {
  set_time_limit(120s)
  (tab, other) = (open_tab("/"), open_tab("/"))
  wear_example(other, "Ranger")
  tab.click("Check wardrobe")
  wait(each(50ms, 5s))
  other.click("Switch off: Quiver puts pack over cloak.")
  expect check_summary(tab) == "2 contradictions and 7 drawings to make."
  expect check_rows(tab) == built_in_rows[1..]
}

test "each exported code shows its row's problem, and exporting changes nothing" {
  set_time_limit(120s)
  tab = open_tab("/")
  before = (code_on(tab), tab.stored_keys(:local), tab.stored_keys(:unsent))
  _ = check_wardrobe(tab)
  codes = codes_in(exports(tab).1)
  tab.click("Close")
  expect (code_on(tab), tab.stored_keys(:local), tab.stored_keys(:unsent)) == before
    and tab.is_disabled("Undo")
  for at, words in [
    "Quiver puts pack over cloak.",
    "Sash puts belt over pendant.",
    "Ruff wants “Long hair: back hair” pinned.",
    "Twin braids has no “tucked” back hair",
    "Twin braids has no “pinned” back hair",
    "Ponytail has no “tucked” back hair",
    "Robe has no “carrying” right sleeve",
    "Robe has no “carrying” left sleeve",
    "Gauntlets has no “carrying” right glove",
    "Gauntlets has no “carrying” left glove",
  ] {
    wear_code(tab, codes[at])
    expect tab.has_text(css(".problem"), words)
  }
}

test "every outfit fits once the misfits are retired or switched off, and the check names those" {
  set_time_limit(120s)
  tab = open_tab("/")
  stock = catalog.stock()
  retired = ["RUFF", "ROBE", "GAUN", "BRAD", "PONY"]
  plant_items(tab, retired.map(tag => "{stock.items[tag].source}\nretired"))
  wear_example(tab, "Ranger")
  tab.click("Switch off: Quiver puts pack over cloak.")
  wear_example(tab, "Herald")
  tab.click("Switch off: Sash puts belt over pendant.")
  expect check_wardrobe(tab) == "Every outfit on the racks fits." and check_rows(tab).is_empty()
  expect tab.texts(css(".left-out p")) == [
    "Left out as retired: Twin braids, Ponytail, Robe, Ruff and Gauntlets.",
    "Left out as switched off: Sash puts belt over pendant, facing front. Quiver puts pack over cloak, facing back.",
  ]

  (text, report) = exports(tab)
  expect text == """
    Wardrobe check: complete
    Every outfit on the racks fits.

    Contradictory order: none

    Contradictory swaps: none

    Missing alternates: none

    Left out as retired:
      Twin braids
      Ponytail
      Robe
      Ruff
      Gauntlets

    Left out as switched off:
      Sash puts belt over pendant, facing front.
      Quiver puts pack over cloak, facing back.

    Rules added: none

    """
  parsed = json.parse(report)
  expect parsed.at("is_complete").bool() and codes_in(report).is_empty()
  expect parsed.at("summary").text() == "Every outfit on the racks fits."
  expect [0, 1, 2, 3, 4].map(at => parsed.at("retired_items").item(at).at("tag").text())
    == ["BRAD", "PONY", "ROBE", "RUFF", "GAUN"]
  expect [0, 1].map(at => parsed.at("rules_switched_off").item(at).at("tag").text())
    == ["SASH", "QUIV"]

  tab.click("Close")
  tab.click("Rules")
  tab.click("Sash puts belt over pendant, facing front.")
  expect check_wardrobe(tab) == "1 contradiction and 0 drawings to make."
  expect check_rows(tab) == [tabard_loop]
}

fn pairs_in(report: Str) -> List<Text> {
  var pairs = List<Text>()
  for pair in json.parse(report).at("never_worn_together").items() {
    pairs.push("{pair.item(0).at("tag").text()} {pair.item(1).at("tag").text()}")
  }

  pairs
}

test "a pair's rows go and the pair is named once, until its lines are taken out" {
  set_time_limit(300s)
  tab = open_tab("/")
  add_lines(tab, "Head", "Hood", "never with RUFF")
  add_lines(tab, "Extras", "Ruff", "never with HOOD")
  expect check_wardrobe(tab) == "2 contradictions and 7 drawings to make."
  expect check_rows(tab) == built_in_rows[..2].map(row => "{row}") + built_in_rows[3..]
  expect tab.texts(css(".left-out p")) == ["Left out as never worn together: Hood with Ruff."]
  (text, report) = exports(tab)
  expect text.ends_with("Left out as never worn together:\n  Hood with Ruff\n\nRules added: none\n")
  expect pairs_in(report) == ["HOOD RUFF"]
  tab.click("Close")

  add_lines(tab, "Gear", "Quiver", "never with FURS")
  add_lines(tab, "Extras", "Sash", "never with TABD")
  expect check_wardrobe(tab) == "0 contradictions and 7 drawings to make."
  expect check_rows(tab) == built_in_rows[3..]
  expect tab.texts(css(".left-out p"))
    == ["Left out as never worn together: Hood with Ruff; Tabard with Sash; Fur cloak with Quiver."]
  expect pairs_in(exports(tab).1) == ["HOOD RUFF", "TABD SASH", "FURS QUIV"]
  tab.click("Close")

  for (aisle, name) in [
    ("Head", "Hood"), ("Extras", "Ruff"), ("Gear", "Quiver"), ("Extras", "Sash"),
  ] {
    edit_item(tab, aisle, name)
    tab.click("Restore the original")
    tab.click("Save to wardrobe")
  }

  expect check_wardrobe(tab) == "3 contradictions and 7 drawings to make."
  expect check_rows(tab) == built_in_rows
  expect tab.texts(css(".left-out p")) == ["Nothing is left out."]
  expect pairs_in(exports(tab).1).is_empty()
}

test "hair that's never worn with two items needs no drawings for them, and isn't disputed" {
  set_time_limit(120s)
  tab = open_tab("/")
  lines = each("never with HOOD RUFF", "never with HOOD\nnever with RUFF")
  add_lines(tab, "Head", "Twin braids", lines)
  expect check_wardrobe(tab) == "3 contradictions and 5 drawings to make."
  expect check_rows(tab)[2]
    == "Hood wants back hair tucked, and Ruff wants it pinned, for Long hair, Ponytail and Big curls. (all directions)"
  expect check_rows(tab)[3..] == built_in_rows[5..]
}

test "a tag that no item has leaves the check as it was" {
  set_time_limit(120s)
  tab = open_tab("/")
  add_lines(tab, "Head", "Hood", "never with XCOL")
  expect check_wardrobe(tab) == "3 contradictions and 7 drawings to make."
  expect check_rows(tab) == built_in_rows
  expect tab.texts(css(".left-out p")) == ["Nothing is left out."]
}

test "Draw it comes back to the list, which is up to date, and leaves the outfit alone" {
  set_time_limit(300s)
  tab = open_tab("/")
  wear_example(tab, "Knight")
  knight = code_on(tab)
  _ = check_wardrobe(tab)
  press_in_row(tab, "Ponytail has", "Draw it")

  // The Knight's helm would hide the hair, so the preview wears the row's outfit.
  expect tab.is_focused("Item text") and tab.has_text(css(".preview"), "which Hood needs")
  tab.press("escape")
  expect tab.count(css("dialog")) == 2
  tab.press("escape")
  expect tab.count(css("dialog")) == 1 and check_rows(tab) == built_in_rows

  tab.type(css("dialog input[type=search]"), "Ponytail")
  press_in_row(tab, "Ponytail has", "Draw it")
  save_at_caret(tab, "back: nothing")
  expect check_summary(tab) == "3 contradictions and 7 drawings to make."
  expect check_rows(tab)
    == [built_in_rows[2], "Ponytail has no “tucked” back hair, which Hood needs. (right, left)"]

  press_in_row(tab, "Ponytail has", "Draw it")
  save_at_caret(tab, "side: dye oval -40 90 10 20")
  expect check_summary(tab) == "3 contradictions and 6 drawings to make."
  expect check_rows(tab) == [built_in_rows[2]] and code_on(tab) == knight
  expect tab.count(css("dialog:focus-within")) == 1
}

test "the body's drawings have no Draw it" {
  tab = open_tab("/")
  plant_items(tab, ["item XMSK Mask\nslot face\nswap ears for pointed"])
  _ = check_wardrobe(tab)
  expect new_rows(tab) == ["Body has no “pointed” ears, which Mask needs. (all directions)"]
  expect tab.texts(css("tbody tr:nth-child(4) button")) == ["Try on"]
  expect tab.texts(css("tbody tr:nth-child(5) button")) == ["Draw it", "Try on"]
}

test "the list fits a phone" {
  set_time_limit(120s)
  tab = open_tab("/")
  tab.resize(360, 740)
  _ = check_wardrobe(tab)
  expect check_rows(tab) == built_in_rows
  expect not tab.overflows_horizontally(css("dialog"))
  expect not tab.overflows_horizontally(css("tbody .words"))
  expect tab.bounding_boxes(css("tbody .words")).all(box => box.width > 270.0)
  expect tab.bounding_boxes(css("tbody button"))
    .all(box => box.x >= 0.0 and box.x + box.width <= 360.0)
}

test "Close stays where it was when the list comes" {
  set_time_limit(120s)
  tab = open_tab("/")
  tab.click("Check wardrobe")
  wait(20ms)
  expect tab.is_visible("Checking every outfit…")
  before = tab.bounding_box("Close")
  _ = check_summary(tab)
  expect tab.bounding_box("Close").overlaps(before)
}

test "the wardrobe check goes by the rules that are switched on" {
  set_time_limit(120s)
  tab = open_tab("/")
  wear_example(tab, "Ranger")
  tab.click("Switch off: Quiver puts pack over cloak.")
  expect check_wardrobe(tab) == "2 contradictions and 7 drawings to make."
}

const veil = "item XVEL Veil\nslot face\nswap back_hair for tucked"

test "a dispute among three items is one card, and a row for each two that disagree" {
  set_time_limit(120s)
  tab = open_tab("/#SKIN1-LONG1-HOOD3-RUFF9-53")
  add_item(tab, veil)
  expect tab.count(css(".problem")) == 1
  expect tab.texts(css(".problem p")) == [
    "Hood wants “Long hair: back hair” tucked.",
    "Veil wants “Long hair: back hair” tucked.",
    "Ruff wants “Long hair: back hair” pinned.",
  ]
  _ = check_wardrobe(tab)
  owners = "for Long hair, Twin braids, Ponytail and Big curls. (all directions)"
  expect check_rows(tab).filter(row => row.contains("wants")) == [
    "Hood wants back hair tucked, and Ruff wants it pinned, {owners}",
    "Veil wants back hair tucked, and Ruff wants it pinned, {owners}",
  ]
}

test "a missing alternate's card names the first item that needs it, and its row names them all" {
  set_time_limit(120s)
  tab = open_tab("/#{hooded_braids}")
  add_item(tab, veil)
  lack = "Twin braids has no “tucked” back hair"
  expect tab.texts(css(".problem p")) == ["{lack}, which Hood needs."]
  expect exported(tab, "Text, for the artist")
    .contains("\n  Twin braids: back hair, tucked, for Hood (all directions)\n")
  _ = check_wardrobe(tab)
  expect check_rows(tab).has("{lack}, which Hood and Veil need. (all directions)")
  press_in_row(tab, lack, "Try on")
  expect code_on(tab) == hooded_braids
}

test "the racks have an artist's items in the order of saving, and a row has them by tag" {
  set_time_limit(120s)
  tab = open_tab("/")
  for heading in ["item XZED Zed", "item XABE Abe"] {
    add_item(tab, "{heading}\nslot head\nswap back_hair for tucked")
  }

  tab.reload()
  hats = tab.texts(css(".rack[aria-label=Hat] .tile"))
  expect hats[hats.size - 3..] == ["Circlet", "Zed", "Abe"]
  _ = check_wardrobe(tab)
  expect check_rows(tab)
    .has("Ponytail has no “tucked” back hair, which Hood, Abe and Zed need. (right, back, left)")
}
