// Puts things in the browser's storage, or takes them out, behind the page's back.
import json
import test_tabs { BrowserTab, TabStorageArea }
import ../../rules/layers/rulebook { Rulebook }
import ../../rules/workshop/restocking { SavedItems }

// These take the place of all the items in the area, as if another tab had saved them.
pub fn plant_items(tab: BrowserTab, texts: [Text], area: TabStorageArea = :unsent) {
  sources = Map.of(texts, text => (tag_in(text), "{text}"))
  tab.store(area, "items", json.encode(SavedItems { sources }))
}

pub fn plant_rules(tab: BrowserTab, rulebook: Rulebook) {
  tab.store(:unsent, "rules", json.encode(rulebook))
}

fn tag_in(text: Str) -> Text {
  heading = text.lines().first_where(line => line.starts_with("item ")) else panic("it has no tag")
  heading[5..9]
}

// The JSON from here on is written out, since browsers hold it whatever becomes of the types.
pub fn plant_item_from_before_ids(tab: BrowserTab, text: Str) {
  tab.store(:local, "items", `{"sources":` + sources_in_json([text]) + "}")
}

// Only the Cap has an id.
pub fn items_in_json(texts: [Text]) -> Text {
  `{"sources":` + sources_in_json(texts) + `,"ids":{"XCAP":"A2LKK"}}`
}

fn sources_in_json(texts: [Text]) -> Text {
  "\{" + texts.map(text => `"` + tag_in(text) + `":` + json.encode(text)).join(",") + "}"
}

// Belt under shirt is added, and the Tabard's rule is switched off.
pub const rules_in_json: Text = `{"added":[{"part":"belt","relation":"under","others":["shirt"],`
  + `"facings":["front","right","back","left"]}],"switched_off":[{"owner":"TABD","rule":`
  + `{"part":"vest","relation":"over","others":["belt"],"facings":["front","right","back","left"]}}]}`

pub fn save_as_older_page(tab: BrowserTab, texts: [Text]) {
  tab.store(:local, "items", items_in_json(texts))
  tab.store(:local, "rules", rules_in_json)
}

// A killed browser is only sure to keep the area `:unsent`. test/crash.mjs kills a real one.
pub fn crash(tab: BrowserTab) {
  for key in tab.stored_keys(:local) { tab.store(:local, key, none, is_heard: false) }
  tab.reload()
}
