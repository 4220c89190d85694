// The ways out of an item's text, by keyboard.
import test_tabs { BrowserTab, css, open_tab }
import ../app
import ./helpers/fixtures { bare, cap, cap_code }
import ./helpers/steps { check_wardrobe, code_on, discard_draft }

with test_tabs

const question = "Discard your changes?"

fn press_all(tab: BrowserTab, keys: [Str]) {
  for key in keys { tab.press(key) }
}

test "Escape, Tab and Enter save an item, and two Escapes close the workshop" {
  set_time_limit(120s)
  tab = open_tab("/#{bare}")
  tab.click("New item")
  tab.type("Item text", cap)
  press_all(tab, ["escape", "tab", "enter"])
  expect tab.count(css("dialog")) == 0 and code_on(tab) == cap_code

  tab.click("New item")
  tab.type("Item text", "draft")
  press_all(tab, ["escape", "escape"])
  expect tab.is_visible(question)
  tab.click("Keep editing")
  expect tab.value("Item text") == "draft"
  discard_draft(tab)

  tab.click("New item")
  tab.focus("Item text")
  press_all(tab, ["escape", "escape"])
  expect tab.count(css("dialog")) == 0
}

type Step =
  | escape
  | held_escape
  | tab
  | shift_tab
  | letter
  | arrow
  | shift
  | click
  | leave_and_return

// Each step is put between an Escape and each of the keys that could then leave.
fn steps_to_try() -> List<Step> {
  var steps = List<Step>()
  for step in Step.all {
    for last in [Step.escape, :tab, :shift_tab] { steps += [:letter, :escape, step, last] }
  }

  steps
}

test "in the text, only an Escape that follows an Escape asks, and only a Tab that does leaves" {
  set_time_limit(300s)
  tab = open_tab("/")
  tab.click("New item")
  tab.type("Item text", "{cap}\n# note")

  // A click or a question comes between two Escapes, but only a key makes Tab indent again.
  var is_after_escape = false, was_last_key_escape = false
  for step in steps_to_try() {
    before = tab.value("Item text")
    match step {
      :escape => tab.press("escape")
      :held_escape => {
        tab.press("left")
        tab.key_down("escape")
        for _ in 0..3 { tab.key_repeat("escape") }
        tab.key_up("escape")
        is_after_escape = false
      }
      :tab => tab.press("tab")
      :shift_tab => {
        tab.key_down("shift")
        tab.press("tab")
        tab.key_up("shift")
      }
      :letter => press_all(tab, ["control+end", "x"])
      :arrow => tab.press("left")
      :shift => tab.press("shift")
      :click => tab.click("Item text")
      :leave_and_return => {
        tab.click("Close")
        tab.click("Keep editing")
        tab.focus("Item text")
      }
    }

    is_asking = is_after_escape and step == :escape
    expect tab.is_visible(question) == is_asking
    if is_asking { tab.click("Keep editing") }
    if was_last_key_escape and step is :tab | :shift_tab {
      expect tab.is_focused(if step == :tab { "Save to wardrobe" } else { "Close" })
      expect tab.value("Item text") == before
      tab.focus("Item text")
    } else if step == :tab {
      expect tab.value("Item text").size > before.size
    }

    expect tab.is_focused("Item text")
    if step != :shift {
      is_after_escape = step is :escape | :held_escape and not is_asking
    }

    if step is not :shift | :click | :leave_and_return {
      was_last_key_escape = step is :escape | :held_escape
    }
  }
}

test "the way out is written beside the text, and passes over a Save that's disabled" {
  set_time_limit(120s)
  tab = open_tab("/")
  _ = check_wardrobe(tab)
  tab.click(css("tbody tr:nth-child(6) button", text: "Draw it"))
  expect tab.is_visible("Tab indents. Escape and then Tab leaves the text.")
  press_all(tab, ["x", "escape", "tab"])
  expect tab.is_focused("Restore the original")

  // Outside the text, one Escape is enough.
  tab.press("escape")
  tab.click("Discard")
  expect tab.count(css("dialog")) == 1 and tab.is_visible("Wardrobe check")
}
