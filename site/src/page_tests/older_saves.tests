// Whatever an earlier version of the page saved still opens.
import test_tabs { css, open_blank_tab, open_tab }
import ../app
import ./helpers/fixtures { cap, cap_code, hooded_braids }
import ./helpers/steps { drawn, revise, wear_code }
import ./helpers/stored { plant_item_from_before_ids, save_as_older_page }
import ./helpers/work { make_save, work_in }

with test_tabs

test "what an older page saved is all there, and stays there beside later saves" {
  set_time_limit(120s)
  tab = open_blank_tab()
  save_as_older_page(tab, [cap, "item HOOD Hood\nslot head\n# mine"])
  tab.visit("/")
  older = work_in(tab)
  expect older.has(cap_code) and older.has("item HOOD Hood\nslot head\n# mine")
  expect older.has("Your rule puts belt under shirt.")
  expect tab.texts(css(".rules .off")) == ["Tabard puts vest over belt."]

  // A write could replace what a crash has taken, before that has come back.
  expect tab.stored_keys(:unsent).is_empty()

  wear_code(tab, cap_code)
  revise(tab, "Cap", text => text.replace("Cap", "Cap, flat"))
  make_save(tab, :add_rule, 1)
  tab.reload()
  expect work_in(tab).filter(it => it != "Your rule puts belt under hat.")
    == older.map(it => if it == "Cap" { "Cap, flat" } else { copy it })
  expect tab.is_visible("Your rule puts belt under hat.")
}

test "an item that a tab with an older page saves later is there too" {
  set_time_limit(120s)
  tab = open_tab("/")
  save_as_older_page(tab, [cap, "item XHAT Hat\nslot head"])
  wear_code(tab, cap_code)
  revise(tab, "Cap", text => text.replace("Cap", "Cap, flat"))
  save_as_older_page(tab, [cap, "item XHAT Bonnet\nslot head", "item XNEW Beret\nslot head"])
  tab.reload()
  expect tab.texts(css(".tile"))
      .filter(it => it is "Cap" | "Cap, flat" | "Hat" | "Bonnet" | "Beret")
    == ["Cap, flat", "Bonnet", "Beret"]
}

test "a saved “nothing” counts, whatever comment is above it" {
  set_time_limit(120s)
  tab = open_tab("/#{hooded_braids}")
  source = """
    item BRAD Twin braids
    slot hair
    layer back_hair as tucked
      # Replace “nothing” with a shape, unless nothing should show.
      front right back left: nothing
    layer back_hair
      all: dye oval 0 120 9 9
    """
  plant_item_from_before_ids(tab, source)
  expect tab.count(css(".verdict.fits")) == 1 and not drawn(tab).has("Twin braids: back hair")
}
