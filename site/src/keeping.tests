// What an artist has saved is there on the next visit, even after a crash.
import json
import random
import test_tabs { BrowserTab, css, open_blank_tab, open_tab, wait }
import ./app
import ./page_helpers { add_item, code_on, wear_code }

with test_tabs

const herald = "SKIN1-TABD0-FURS3-SCRF2-SASH7-QUIV3-46"

// A killed browser is only sure to keep the area `:unsent`. test/crash.mjs kills a real one.
fn crash(tab: BrowserTab) {
  for key in tab.stored_keys(:local) { tab.store(:local, key, none, is_heard: false) }
  tab.reload()
}

// The racks, the Hood's text, each of the artist's hats as a code, and the rules.
fn work_in(tab: BrowserTab) -> List<Text> {
  var work = tab.texts(css(".tile"))
  for name in tab.texts(css(".tile")).filter(it => it.starts_with("Cap")) {
    wear_code(tab, "SKIN1-68")
    tab.click(css(".tile", text: name))
    work.push(code_on(tab))
  }

  wear_code(tab, "SKIN1-HOOD3-75")
  tab.click("Edit Hood")
  work.push(tab.value("Item text"))
  tab.click("Close")
  wear_code(tab, herald)
  tab.click(css("[role=tab]", text: "Rules"))
  work + tab.texts(css(".rules li")) + tab.texts(css(".rules .off"))
}

type Save = new_item | revision | add_rule | switch_rule | delete_rule

fn make(tab: BrowserTab, save: Save, number: Int) {
  match save {
    :new_item => add_item(tab, "item XCA{Char('A' + u8(number))} Cap {number}\nslot head")
    :revision => {
      wear_code(tab, "SKIN1-HOOD3-75")
      tab.click("Edit Hood")
      tab.type("Item text", "item HOOD Hood\nslot head\n# {number}")
      tab.click("Save to wardrobe")
    }
    :add_rule => {
      tab.type("Other part", ["shirt", "hat"][number % 2])
      tab.click("Add rule")
    }
    :switch_rule => {
      wear_code(tab, herald)
      tab.click("Tabard puts vest over belt.")
    }
    :delete_rule => if tab.count(css(".rules button")) > 0 {
      tab.click(css(".rules li:first-child button"))
    }
  }
}

test "a crash takes nothing that was saved, whatever it was" {
  set_time_limit(300s)
  tab = open_tab("/")
  var saves = Save.all[..] + [Save.add_rule], dice = random.new(u64(each(0..2)))
  dice.shuffle(edit saves)
  tab.click(css("[role=tab]", text: "Rules"))
  for number, save in saves {
    make(tab, save, number)
    work = work_in(tab)
    crash(tab)
    expect work_in(tab) == work
  }
}

const cap = "item XCAP Cap\nslot head\nlayer hat\nall: dye box -20 40 40 10"
const cap_code = "SKIN1-XCAP9-A2LKK-23"

// This is how the page saved things when it used `:local`.
fn save_as_older_page(tab: BrowserTab, sources: [Str]) {
  entries = sources.map(source => `"` + source[5..9] + `":` + json.encode(source))
  tab.store(:local, "items", `{"sources":{` + entries.join(",") + `},"ids":{"XCAP":"A2LKK"}}`)
  all_round = `"facings":["front","right","back","left"]}`
  tab.store(
    :local,
    "rules",
    `{"added":[{"part":"belt","relation":"under","others":["shirt"],`
      + all_round
      + `],"switched_off":[{"owner":"TABD","rule":{"part":"vest","relation":"over","others":["belt"],`
      + all_round
      + "}]}",
  )
}

fn rename_cap(tab: BrowserTab) {
  wear_code(tab, cap_code)
  tab.click("Edit Cap")
  tab.type("Item text", tab.value("Item text").replace("Cap", "Cap, flat"))
  tab.click("Save to wardrobe")
}

test "what an older page saved is all there, and stays there beside later saves" {
  set_time_limit(120s)
  tab = open_blank_tab()
  save_as_older_page(tab, [cap, "item HOOD Hood\nslot head\n# mine"])
  tab.visit("/")
  older = work_in(tab)
  expect older.has(cap_code) and older.has("item HOOD Hood\nslot head\n# mine")
  expect older.has("Your rule puts belt under shirt.")
  expect tab.texts(css(".rules .off")) == ["Tabard puts vest over belt."]

  // A write could replace what a crash has taken, before that has come back.
  expect tab.stored_keys(:unsent).is_empty()

  rename_cap(tab)
  make(tab, :add_rule, 1)
  tab.reload()
  expect work_in(tab).filter(it => it != "Your rule puts belt under hat.")
    == older.map(it => if it == "Cap" { "Cap, flat" } else { copy it })
  expect tab.is_visible("Your rule puts belt under hat.")
}

test "after any save, a crash takes nothing that an older page saved either" {
  set_time_limit(120s)
  tab = open_tab("/")
  save_as_older_page(tab, [cap])
  tab.click(css("[role=tab]", text: "Rules"))
  make(tab, each(Save.new_item, :add_rule), 1)
  work = work_in(tab)
  expect work.has(cap_code) and work.has("Your rule puts belt under shirt.")
  crash(tab)
  expect work_in(tab) == work
}

test "an item that a tab with an older page saves later is there too" {
  set_time_limit(120s)
  tab = open_tab("/")
  save_as_older_page(tab, [cap, "item XHAT Hat\nslot head"])
  rename_cap(tab)
  save_as_older_page(tab, [cap, "item XHAT Bonnet\nslot head", "item XNEW Beret\nslot head"])
  tab.reload()
  expect tab.texts(css(".tile"))
      .filter(it => it is "Cap" | "Cap, flat" | "Hat" | "Bonnet" | "Beret")
    == ["Cap, flat", "Bonnet", "Beret"]
}

test "a revision of an older page's item that couldn't be saved leaves it as it was" {
  set_time_limit(120s)
  tab = open_tab("/")
  save_as_older_page(tab, [cap])
  tab.set_storage_full(true)
  rename_cap(tab)
  tab.click("Close")
  tab.click("Discard")
  tab.set_storage_full(false)
  make(tab, :revision, 0)
  tab.reload()
  expect work_in(tab).has(cap_code) and tab.is_visible("Cap")
}

test "a link waits a moment for an item that a crash took, and is refused if that doesn't come" {
  (tab, is_in_time) = (open_tab("/#{cap_code}"), each(true, false))
  wait(if is_in_time { 300ms } else { 1s })
  saved = `{"sources":{"XCAP":` + json.encode(cap) + `},"ids":{"XCAP":"A2LKK"}}`
  tab.store(:unsent, "items", saved)
  wait(2s)
  expect (code_on(tab) == cap_code) == is_in_time
  expect tab.screen().contains("That code uses XCAP, which isn't in this wardrobe.") != is_in_time
}

test "a rule that couldn't be saved holds for this visit, and is saved with the next" {
  tab = open_tab("/#{herald}")
  if each(true, false) { save_as_older_page(tab, [cap]) }
  tab.click(css("[role=tab]", text: "Rules"))
  tab.set_storage_full(true)
  make(tab, :add_rule, 1)
  expect tab.is_visible("Your rule puts belt under hat.")
  tab.set_storage_full(false)
  make(tab, :switch_rule, 0)
  crash(tab)
  tab.click(css("[role=tab]", text: "Rules"))
  expect tab.is_visible("Your rule puts belt under hat.")
}

test "a revision that couldn't be saved leaves the item its text and its id" {
  set_time_limit(120s)
  tab = open_tab("/")
  add_item(tab, cap)
  tab.set_storage_full(true)
  tab.click("Edit Cap")
  tab.type("Item text", "{tab.value("Item text").replace("Cap", "Flat cap")}\n# flatter")
  tab.click("Save to wardrobe")
  tab.click("Close")
  tab.click("Discard")
  tab.set_storage_full(false)
  add_item(tab, "item XHAT Hat\nslot head")
  tab.reload()
  wear_code(tab, cap_code)
  expect code_on(tab) == cap_code
  tab.click("Edit Cap")
  expect tab.value("Item text") == "{cap}\nid 58434150-A2LKK"
}

test "a new item that couldn't be saved leaves neither its tag nor its id behind" {
  set_time_limit(120s)
  tab = open_tab("/")
  tab.set_storage_full(true)
  add_item(tab, cap)
  tab.click("Close")
  tab.click("Discard")
  tab.set_storage_full(false)
  add_item(tab, "item XHAT Hat\nslot head")
  tab.reload()
  wear_code(tab, cap_code)
  expect tab.texts(css(".refusal")) == ["That code uses XCAP, which isn't in this wardrobe."]
  wear_code(tab, "SKIN1-68")
  add_item(tab, cap.replace("Cap", "Flat cap"))
  expect code_on(tab) == "SKIN1-XCAP9-B177P-35"
  wear_code(tab, cap_code)
  expect tab.texts(css(".refusal"))
    == ["That code's XCAP is a different item from the XCAP in this wardrobe."]
}
