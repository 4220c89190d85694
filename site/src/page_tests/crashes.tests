// What an artist has saved is there on the next visit, even after a crash.
import random
import test_tabs { css, open_tab, wait }
import ../app
import ./helpers/fixtures { cap, cap_code }
import ./helpers/steps { code_on }
import ./helpers/stored { crash, items_in_json, save_as_older_page }
import ./helpers/work { SaveKind, make_save, work_in }

with test_tabs

test "a crash takes nothing that was saved, whatever it was" {
  set_time_limit(300s)
  tab = open_tab("/")
  var kinds = SaveKind.all[..] + [SaveKind.add_rule], dice = random.new(u64(each(0..2)))
  dice.shuffle(edit kinds)
  tab.click(css("[role=tab]", text: "Rules"))
  for number, kind in kinds {
    make_save(tab, kind, number)
    work = work_in(tab)
    crash(tab)
    expect work_in(tab) == work
  }
}

test "after any save, a crash takes nothing that an older page saved either" {
  set_time_limit(120s)
  tab = open_tab("/")
  save_as_older_page(tab, [cap])
  tab.click(css("[role=tab]", text: "Rules"))
  make_save(tab, each(SaveKind.new_item, :add_rule), 1)
  work = work_in(tab)
  expect work.has(cap_code) and work.has("Your rule puts belt under shirt.")
  crash(tab)
  expect work_in(tab) == work
}

test "a link waits a moment for an item that a crash took, and is refused if that doesn't come" {
  (tab, is_in_time) = (open_tab("/#{cap_code}"), each(true, false))
  wait(if is_in_time { 300ms } else { 1s })
  tab.store(:unsent, "items", items_in_json([cap]))
  wait(2s)
  expect (code_on(tab) == cap_code) == is_in_time
  expect tab.screen().contains("That code uses XCAP, which isn't in this wardrobe.") != is_in_time
}
