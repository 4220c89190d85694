// Makes each kind of save, and reads back all that has been saved.
import test_tabs { BrowserTab, css }
import ./fixtures { bare, hood_named, two_loops }
import ./steps { add_item, code_on, revise, wear_code }

// The racks, the Hood's text, each of the artist's hats as a code, and the rules.
pub fn work_in(tab: BrowserTab) -> List<Text> {
  var work = tab.texts(css(".tile"))
  for name in tab.texts(css(".tile")).filter(it => it.starts_with("Cap")) {
    wear_code(tab, bare)
    tab.click(css(".tile", text: name))
    work.push(code_on(tab))
  }

  wear_code(tab, "SKIN1-HOOD3-75")
  tab.click("Edit Hood")
  work.push(tab.value("Item text"))
  tab.click("Close")
  wear_code(tab, two_loops)
  tab.click(css("[role=tab]", text: "Rules"))
  work + tab.texts(css(".rules li")) + tab.texts(css(".rules .off"))
}

pub type SaveKind = new_item | revision | add_rule | switch_rule | delete_rule

// The Rules tab has to be open for a rule.
pub fn make_save(tab: BrowserTab, kind: SaveKind, number: Int) {
  match kind {
    :new_item => add_item(tab, "item XCA{Char('A' + u8(number))} Cap {number}\nslot head")
    :revision => {
      wear_code(tab, "SKIN1-HOOD3-75")
      revise(tab, "Hood", _ => "{hood_named("Hood")}\n# {number}")
    }
    :add_rule => {
      tab.type("Other part", ["shirt", "hat"][number % 2])
      tab.click("Add rule")
    }
    :switch_rule => {
      wear_code(tab, two_loops)
      tab.click("Tabard puts vest over belt.")
    }
    :delete_rule => if tab.count(css(".rules button")) > 0 {
      tab.click(css(".rules li:first-child button"))
    }
  }
}
