// What an artist does on the page, and reads from it.
import test_tabs { BrowserTab, becomes_true, css }

// The layers of the large figure, from back to front.
pub fn drawn(tab: BrowserTab) -> List<Text> {
  List.filled_by(
    tab.count(css(".cel")),
    at => tab.attribute(css(".cel:nth-of-type({at + 1})"), "aria-label") else "",
  )
}

// Clicks items in one of the wardrobe's tabs.
pub fn pick(tab: BrowserTab, aisle: Str, names: [Str]) {
  tab.click(css("[role=tab]", text: aisle))
  for name in names { tab.click(css(".tile", text: name)) }
}

// An attribute of the first path that draws a layer of the large figure.
pub fn first_path(tab: BrowserTab, layer: Str, attribute: Str) -> Text? {
  at = try drawn(tab).find(layer)
  tab.attribute(css(".cel:nth-of-type({at + 1}) path:first-child"), attribute)
}

pub fn is_behind(tab: BrowserTab, back: Str, front: Str) -> Bool {
  layers = drawn(tab)
  (layers.find(back) else panic("no such layer")) < (layers.find(front) else panic("no such layer"))
}

pub fn code_on(tab: BrowserTab) -> Text { tab.texts(css(".share code")).join("") }

pub fn wear_example(tab: BrowserTab, name: Str) {
  tab.click("Examples")
  tab.click(name)
}

pub fn exported(tab: BrowserTab, button: Str) -> Text {
  tab.click("Export")
  tab.click(button)
  tab.click("Close")
  tab.downloads().last()?.text() else ""
}

pub fn is_on_racks(tab: BrowserTab, name: Str) -> Bool { tab.texts(css(".tile")).has(name) }

// Replaces the text in the open workshop, and saves it.
pub fn save(tab: BrowserTab, text: Str) {
  tab.type("Item text", text)
  tab.click("Save to wardrobe")
}

pub fn save_at_caret(tab: BrowserTab, lines: Str) {
  tab.paste("Item text", lines)
  tab.click("Save to wardrobe")
}

pub fn discard_draft(tab: BrowserTab) {
  tab.click("Close")
  tab.click("Discard")
}

pub fn add_item(tab: BrowserTab, text: Str) {
  tab.click("New item")
  save(tab, text)
}

// The item's Edit button has to be showing.
pub fn revise(tab: BrowserTab, name: Str, change: fn(Str) -> Text) {
  tab.click("Edit {name}")
  save(tab, change(tab.value("Item text")))
}

// Wears an item, and opens its text.
pub fn edit_item(tab: BrowserTab, aisle: Str, name: Str) {
  pick(tab, aisle, [])
  if not tab.is_visible("Edit {name}") { pick(tab, aisle, [name]) }
  tab.click("Edit {name}")
}

pub fn add_lines(tab: BrowserTab, aisle: Str, name: Str, lines: Str) {
  edit_item(tab, aisle, name)
  tab.press_in("Item text", "control+end")
  save_at_caret(tab, "\n{lines}")
}

pub fn wear_code(tab: BrowserTab, code: Str) {
  tab.type("Paste a share code", code)
  tab.click("Wear it")
}

// Opens the check, and returns what it says at the top.
pub fn check_wardrobe(tab: BrowserTab) -> Text {
  tab.click("Check wardrobe")
  check_summary(tab)
}

pub fn check_summary(tab: BrowserTab) -> Text {
  expect becomes_true(30s, () => tab.count(css(".summary")) == 1)
  tab.texts(css(".summary")).join("")
}

// The words and the directions of each row that the check shows.
pub fn check_rows(tab: BrowserTab) -> List<Text> {
  (words, facings) = (tab.texts(css("tbody .words")), tab.texts(css("tbody .facings")))
  List.filled_by(words.size, at => "{words[at]} ({facings[at]})")
}
