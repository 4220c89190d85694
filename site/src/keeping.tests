// What an artist has saved is there on the next visit, even after a crash.
import random
import test_tabs { BrowserTab, css, open_tab }
import ./app
import ./page_helpers { add_item, code_on, wear_code }

with test_tabs

const herald = "SKIN1-TABD0-FURS3-SCRF2-SASH7-QUIV3-46"

// A killed browser is only sure to keep the area `:unsent`. test/crash.mjs kills a real one.
fn crash(tab: BrowserTab) {
  for key in tab.stored_keys(:local) { tab.store(:local, key, none, is_heard: false) }
  tab.reload()
}

// The racks, the Hood's text, each of the artist's hats as a code, and the rules.
fn work_in(tab: BrowserTab) -> List<Text> {
  var work = tab.texts(css(".tile"))
  for name in tab.texts(css(".tile")).filter(it => it.starts_with("Cap")) {
    wear_code(tab, "SKIN1-68")
    tab.click(css(".tile", text: name))
    work.push(code_on(tab))
  }

  wear_code(tab, "SKIN1-HOOD3-75")
  tab.click("Edit Hood")
  work.push(tab.value("Item text"))
  tab.click("Close")
  wear_code(tab, herald)
  tab.click(css("[role=tab]", text: "Rules"))
  work + tab.texts(css(".rules li")) + tab.texts(css(".rules .off"))
}

type Save = new_item | revision | add_rule | switch_rule | delete_rule

fn make(tab: BrowserTab, save: Save, number: Int) {
  match save {
    :new_item => add_item(tab, "item XCA{Char('A' + u8(number))} Cap {number}\nslot head")
    :revision => {
      wear_code(tab, "SKIN1-HOOD3-75")
      tab.click("Edit Hood")
      tab.type("Item text", "item HOOD Hood\nslot head\n# {number}")
      tab.click("Save to wardrobe")
    }
    :add_rule => {
      tab.type("Other part", ["shirt", "hat"][number % 2])
      tab.click("Add rule")
    }
    :switch_rule => {
      wear_code(tab, herald)
      tab.click("Tabard puts vest over belt.")
    }
    :delete_rule => if tab.count(css(".rules button")) > 0 {
      tab.click(css(".rules li:first-child button"))
    }
  }
}

test "a crash takes nothing that was saved, whatever it was" {
  set_time_limit(300s)
  tab = open_tab("/")
  var saves = Save.all[..] + [Save.add_rule], dice = random.new(u64(each(0..2)))
  dice.shuffle(edit saves)
  tab.click(css("[role=tab]", text: "Rules"))
  for number, save in saves {
    make(tab, save, number)
    work = work_in(tab)
    crash(tab)
    expect work_in(tab) == work
  }
}
