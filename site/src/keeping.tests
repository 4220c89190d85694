// What an artist has saved is there on the next visit, even after a crash.
import random
import test_tabs { BrowserTab, css, open_blank_tab, open_tab, wait }
import ./app
import ./page_tests/helpers/fixtures { bare, cap, cap_code, hood_named, two_loops }
import ./page_tests/helpers/steps { add_item, code_on, discard_draft, revise, save, wear_code }
import ./page_tests/helpers/stored { crash, items_in_json, save_as_older_page }

with test_tabs

// The racks, the Hood's text, each of the artist's hats as a code, and the rules.
fn work_in(tab: BrowserTab) -> List<Text> {
  var work = tab.texts(css(".tile"))
  for name in tab.texts(css(".tile")).filter(it => it.starts_with("Cap")) {
    wear_code(tab, bare)
    tab.click(css(".tile", text: name))
    work.push(code_on(tab))
  }

  wear_code(tab, "SKIN1-HOOD3-75")
  tab.click("Edit Hood")
  work.push(tab.value("Item text"))
  tab.click("Close")
  wear_code(tab, two_loops)
  tab.click(css("[role=tab]", text: "Rules"))
  work + tab.texts(css(".rules li")) + tab.texts(css(".rules .off"))
}

type Save = new_item | revision | add_rule | switch_rule | delete_rule

fn make(tab: BrowserTab, save: Save, number: Int) {
  match save {
    :new_item => add_item(tab, "item XCA{Char('A' + u8(number))} Cap {number}\nslot head")
    :revision => {
      wear_code(tab, "SKIN1-HOOD3-75")
      revise(tab, "Hood", _ => "{hood_named("Hood")}\n# {number}")
    }
    :add_rule => {
      tab.type("Other part", ["shirt", "hat"][number % 2])
      tab.click("Add rule")
    }
    :switch_rule => {
      wear_code(tab, two_loops)
      tab.click("Tabard puts vest over belt.")
    }
    :delete_rule => if tab.count(css(".rules button")) > 0 {
      tab.click(css(".rules li:first-child button"))
    }
  }
}

test "a crash takes nothing that was saved, whatever it was" {
  set_time_limit(300s)
  tab = open_tab("/")
  var saves = Save.all[..] + [Save.add_rule], dice = random.new(u64(each(0..2)))
  dice.shuffle(edit saves)
  tab.click(css("[role=tab]", text: "Rules"))
  for number, save in saves {
    make(tab, save, number)
    work = work_in(tab)
    crash(tab)
    expect work_in(tab) == work
  }
}

test "what an older page saved is all there, and stays there beside later saves" {
  set_time_limit(120s)
  tab = open_blank_tab()
  save_as_older_page(tab, [cap, "item HOOD Hood\nslot head\n# mine"])
  tab.visit("/")
  older = work_in(tab)
  expect older.has(cap_code) and older.has("item HOOD Hood\nslot head\n# mine")
  expect older.has("Your rule puts belt under shirt.")
  expect tab.texts(css(".rules .off")) == ["Tabard puts vest over belt."]

  // A write could replace what a crash has taken, before that has come back.
  expect tab.stored_keys(:unsent).is_empty()

  wear_code(tab, cap_code)
  revise(tab, "Cap", text => text.replace("Cap", "Cap, flat"))
  make(tab, :add_rule, 1)
  tab.reload()
  expect work_in(tab).filter(it => it != "Your rule puts belt under hat.")
    == older.map(it => if it == "Cap" { "Cap, flat" } else { copy it })
  expect tab.is_visible("Your rule puts belt under hat.")
}

test "after any save, a crash takes nothing that an older page saved either" {
  set_time_limit(120s)
  tab = open_tab("/")
  save_as_older_page(tab, [cap])
  tab.click(css("[role=tab]", text: "Rules"))
  make(tab, each(Save.new_item, :add_rule), 1)
  work = work_in(tab)
  expect work.has(cap_code) and work.has("Your rule puts belt under shirt.")
  crash(tab)
  expect work_in(tab) == work
}

test "an item that a tab with an older page saves later is there too" {
  set_time_limit(120s)
  tab = open_tab("/")
  save_as_older_page(tab, [cap, "item XHAT Hat\nslot head"])
  wear_code(tab, cap_code)
  revise(tab, "Cap", text => text.replace("Cap", "Cap, flat"))
  save_as_older_page(tab, [cap, "item XHAT Bonnet\nslot head", "item XNEW Beret\nslot head"])
  tab.reload()
  expect tab.texts(css(".tile"))
      .filter(it => it is "Cap" | "Cap, flat" | "Hat" | "Bonnet" | "Beret")
    == ["Cap, flat", "Bonnet", "Beret"]
}

test "a revision of an older page's item that couldn't be saved leaves it as it was" {
  set_time_limit(120s)
  tab = open_tab("/")
  save_as_older_page(tab, [cap])
  tab.set_storage_full(true)
  wear_code(tab, cap_code)
  revise(tab, "Cap", text => text.replace("Cap", "Cap, flat"))
  discard_draft(tab)
  tab.set_storage_full(false)
  make(tab, :revision, 0)
  tab.reload()
  expect work_in(tab).has(cap_code) and tab.is_visible("Cap")
}

test "a link waits a moment for an item that a crash took, and is refused if that doesn't come" {
  (tab, is_in_time) = (open_tab("/#{cap_code}"), each(true, false))
  wait(if is_in_time { 300ms } else { 1s })
  tab.store(:unsent, "items", items_in_json([cap]))
  wait(2s)
  expect (code_on(tab) == cap_code) == is_in_time
  expect tab.screen().contains("That code uses XCAP, which isn't in this wardrobe.") != is_in_time
}

test "a rule that couldn't be saved holds for this visit, and is saved with the next" {
  tab = open_tab("/#{two_loops}")
  if each(true, false) { save_as_older_page(tab, [cap]) }
  tab.click(css("[role=tab]", text: "Rules"))
  tab.set_storage_full(true)
  make(tab, :add_rule, 1)
  expect tab.is_visible("Your rule puts belt under hat.")
  tab.set_storage_full(false)
  make(tab, :switch_rule, 0)
  crash(tab)
  tab.click(css("[role=tab]", text: "Rules"))
  expect tab.is_visible("Your rule puts belt under hat.")
}

test "a revision that couldn't be saved leaves the item its text and its id" {
  set_time_limit(120s)
  tab = open_tab("/")
  add_item(tab, cap)
  tab.set_storage_full(true)
  revise(tab, "Cap", text => "{text.replace("Cap", "Flat cap")}\n# flatter")
  discard_draft(tab)
  tab.set_storage_full(false)
  add_item(tab, "item XHAT Hat\nslot head")
  tab.reload()
  wear_code(tab, cap_code)
  expect code_on(tab) == cap_code
  tab.click("Edit Cap")
  expect tab.value("Item text") == "{cap}\nid 58434150-A2LKK"
}

test "a new item that couldn't be saved leaves neither its tag nor its id behind" {
  set_time_limit(120s)
  tab = open_tab("/")
  tab.set_storage_full(true)
  add_item(tab, cap)
  discard_draft(tab)
  tab.set_storage_full(false)
  add_item(tab, "item XHAT Hat\nslot head")
  tab.reload()
  wear_code(tab, cap_code)
  expect tab.texts(css(".refusal")) == ["That code uses XCAP, which isn't in this wardrobe."]
  wear_code(tab, bare)
  add_item(tab, cap.replace("Cap", "Flat cap"))
  expect code_on(tab) == "SKIN1-XCAP9-B177P-35"
  wear_code(tab, cap_code)
  expect tab.texts(css(".refusal"))
    == ["That code's XCAP is a different item from the XCAP in this wardrobe."]
}
