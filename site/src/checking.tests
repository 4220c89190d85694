import test_tabs { BrowserTab, css, open_tab, wait }
import ./app
import ./page_helpers { add_item, check_rows, check_summary, check_wardrobe, code_on, wear_example }

with test_tabs

const tabard_loop = "Tabard puts vest over belt. Sash puts belt over pendant. Long scarf puts pendant over vest. (front)"

const built_in_rows: List<Text> = [
  "Fur cloak puts cloak over pack. Quiver puts pack over cloak. (back)",
  tabard_loop,
  "Hood wants back hair tucked, and Ruff wants it pinned, for Long hair, Twin braids, Ponytail and Big curls. (all directions)",
  "Twin braids has no “tucked” back hair, which Hood needs. (all directions)",
  "Twin braids has no “pinned” back hair, which Ruff needs. (all directions)",
  "Ponytail has no “tucked” back hair, which Hood needs. (right, back, left)",
  "Robe has no “carrying” right sleeve, which Great lantern and Treasure chest need. (all directions)",
  "Robe has no “carrying” left sleeve, which Great lantern and Treasure chest need. (all directions)",
  "Gauntlets has no “carrying” right glove, which Great lantern and Treasure chest need. (right, left)",
  "Gauntlets has no “carrying” left glove, which Great lantern and Treasure chest need. (right, left)",
]

// Presses a button in the one row that shows these words.
fn press_in_row(tab: BrowserTab, words: Str, button: Str) {
  at = check_rows(tab).find_where(row => row.contains(words)) else panic("no such row")
  tab.click(css("tbody tr:nth-child({at + 1}) button", text: button))
}

// The rows beyond the built-in wardrobe's, which all have to be there too.
fn new_rows(tab: BrowserTab) -> List<Text> {
  rows = check_rows(tab)
  expect rows.filter(row => built_in_rows.has(row)) == built_in_rows
  rows.filter(row => not built_in_rows.has(row))
}

fn tags_on(tab: BrowserTab) -> List<Text> {
  groups = code_on(tab).split('-').list().map(group => "{group}")
  groups[1..groups.size - 1].map(group => "{group.first_bytes(4)}")
}

test "the built-in wardrobe has 3 contradictions and 7 drawings" {
  tab = open_tab("/")
  expect check_wardrobe(tab) == "3 contradictions and 7 drawings to make."
  expect check_rows(tab) == built_in_rows
  expect tab.texts(css("tbody tr > :first-child"))[1..4]
    == ["Contradictory order", "Contradictory swaps", "Missing alternate"]
  press_in_row(tab, "Fur cloak", "Try on")
  expect tab.texts(css(".verdict")) == ["1 contradiction, 0 missing alternates"]
  expect tab.attribute("Back", "aria-pressed") == "true"
}

test "a search finds an item's rows, Try on wears just what a loop takes, and Undo goes back" {
  set_time_limit(120s)
  tab = open_tab("/")
  wear_example(tab, "Knight")
  knight = code_on(tab)
  tab.click("Back")
  _ = check_wardrobe(tab)
  tab.type(css("dialog input[type=search]"), "Treasure chest")
  expect check_rows(tab) == built_in_rows[6..]
  tab.type(css("dialog input[type=search]"), "")
  expect check_rows(tab) == built_in_rows and code_on(tab) == knight
  press_in_row(tab, "Tabard", "Try on")
  expect code_on(tab) == "SKIN1-TABD0-SCRF2-SASH7-26"
  expect tab.attribute("Front", "aria-pressed") == "true"
  expect "{tab.texts(css(".problem p")).join(" ")} (front)" == tabard_loop
  tab.click("Undo")
  expect code_on(tab) == knight
}

test "Undo goes no further back if the row's outfit was already on" {
  tab = open_tab("/#SKIN1-TABD0-SCRF2-SASH7-26")
  _ = check_wardrobe(tab)
  press_in_row(tab, "Tabard", "Try on")
  tab.click("Undo")
  expect code_on(tab) == "SKIN1-TABD0-SCRF2-SASH7-26"
}

test "a loop of one's own rules is found though it takes five items" {
  set_time_limit(120s)
  tab = open_tab("/")
  tab.click("Rules")
  tab.type("Goes", "over")
  for (part, other) in [("hat", "shoes"), ("eyewear", "hat"), ("shirt", "eyewear")] {
    tab.type("Part", part)
    tab.type("Other part", other)
    tab.click("Add rule")
  }

  _ = check_wardrobe(tab)
  words = "Your rule puts hat over shoes. Tall boots puts shoes over trousers. Striped shirt puts shirt under trousers. Your rule puts shirt over eyewear. Your rule puts eyewear over hat."
  expect new_rows(tab) == ["{words} (front, right, left)"]
  press_in_row(tab, "Your rule", "Try on")
  expect tags_on(tab) == ["HOOD", "SPEC", "SAIL", "TROU", "BOOT"]
  expect tab.texts(css(".problem p")).join(" ") == words
}

test "what's stowed or hidden makes no row" {
  set_time_limit(180s)
  tab = open_tab("/")
  add_item(
    tab,
    "item XLMP Beacon\nslot both_hands\nswap right_prop for lit\nlayer carried\nall: dye box -15 170 30 30",
  )
  veil = "item XVEL Veil\nslot neck\nhide hat\nrule hat under head\nlayer collar\nall: dye box -20 125 40 10"
  add_item(tab, veil)
  _ = check_wardrobe(tab)
  expect check_rows(tab) == built_in_rows
  tab.click("Close")
  tab.click("Extras")
  tab.click("Edit Veil")
  tab.type("Item text", veil.replace("hide hat\n", ""))
  tab.click("Save to wardrobe")
  _ = check_wardrobe(tab)
  expect new_rows(tab) == ["Veil puts hat under head. Body puts head under hat. (all directions)"]
}

test "a layer that only a swap brings out can make a loop" {
  set_time_limit(180s)
  tab = open_tab("/")
  add_item(
    tab,
    "item XFIN Fin\nslot armor\nrule vest under torso\nlayer vest as raised\nback: dye box -10 140 20 40",
  )
  _ = check_wardrobe(tab)
  expect check_rows(tab) == built_in_rows
  tab.click("Close")
  add_item(
    tab,
    "item XCRD Cord\nslot gloves\nswap vest for raised\nlayer strap\nall: dye box -20 150 40 4",
  )
  _ = check_wardrobe(tab)
  expect new_rows(tab) == [
    "Fin puts vest under torso. Body puts torso under vest. (back)",
    "Jerkin has no “raised” vest, which Cord needs. (all directions)",
    "Tabard has no “raised” vest, which Cord needs. (all directions)",
    "Plate armor has no “raised” vest, which Cord needs. (all directions)",
  ]
  press_in_row(tab, "Fin puts", "Try on")

  // Each of the artist's items is followed by its id.
  tags = tags_on(tab)
  expect tags.size == 4 and tags[0] == "XFIN" and tags[2] == "XCRD"
  expect tab.attribute("Back", "aria-pressed") == "true" and tab.count(css(".contradiction")) == 1
}

test "the check shows that it's working, and can be closed meanwhile" {
  tab = open_tab("/")
  tab.click("Check wardrobe")
  wait(50ms)
  expect tab.is_visible("Checking every outfit…") and tab.count(css(".summary")) == 0
  tab.click("Close")
  wait(30s)
  expect tab.count(css("dialog")) == 0
  expect check_wardrobe(tab) == "3 contradictions and 7 drawings to make."
  expect not tab.is_visible("Checking every outfit…")
}

test "the check starts again when another tab changes a rule, even while it's working" {
  set_time_limit(120s)
  (tab, other) = (open_tab("/"), open_tab("/"))
  wear_example(other, "Ranger")
  tab.click("Check wardrobe")
  wait(each(50ms, 5s))
  other.click("Switch off: Quiver puts pack over cloak.")
  expect check_summary(tab) == "2 contradictions and 7 drawings to make."
  expect check_rows(tab) == built_in_rows[1..]
}
