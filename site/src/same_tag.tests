// Items that were made in different browsers can have one tag. Each browser here has one XHAT.
import test_tabs { BrowserTab, css, open_tab }
import ./app
import ./page_helpers { add_item, code_on, drawn, wear_code }

with test_tabs

const bare = "SKIN1-68"
const pirate = "item XHAT Pirate hat\nslot head\nlayer hat\nall: dye box -50 40 100 25"
const straw = "item XHAT Straw hat\nslot head\nlayer hat\nall: dye oval 0 55 60 10"
const not_that_hat = "That code's XHAT is a different item from the XHAT in this wardrobe."

fn open_bare(browser: Str) -> BrowserTab { open_tab("/#{bare}", browser: browser) }

fn expect_refused(tab: BrowserTab, code: Str) {
  before = (code_on(tab), drawn(tab))
  wear_code(tab, code)
  expect tab.texts(css(".refusal")) == [not_that_hat]
  expect (code_on(tab), drawn(tab)) == before
}

test "a code or a link is refused where its tag belongs to a different item" {
  set_time_limit(120s)
  (a, b) = (open_bare("A"), open_bare("B"))
  add_item(a, pirate)
  add_item(b, straw)
  (pirate_code, straw_code) = (code_on(a), code_on(b))
  expect_refused(a, straw_code)

  // With its own hat off, B would show it if the code put that on.
  wear_code(b, bare)
  expect_refused(b, pirate_code)
  b.visit("/#{pirate_code}")
  expect b.has_text(css(".toast"), "The link's outfit wasn't put on. {not_that_hat}")
  expect code_on(b) == bare
}
