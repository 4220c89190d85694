import ../item { Item }
import ../layers/rulebook { RuleId, Rulebook }
import ../samples { hair_swapper, hood, layering, long_hair, sample }
import ./search { CheckSearch }
import ./small_worlds { World, world_of }

// The report after at most this many calls of `advance`.
fn report_for(world: World, calls: Int) -> CheckReport {
  var search = CheckSearch(world.body, world.wardrobe, world.rulebook), results = CheckResults()
  for _ in 0..calls { results.add(search.advance()) }
  CheckReport(results, CheckScope(world.body, world.wardrobe, world.rulebook), world.wardrobe)
}

fn one_of_each() -> World {
  var hair = long_hair()
  hair.rules = [layering(:back_hair, :torso)]
  hair.layers[0].alternates["pinned"] = hair.layers[0].plain
  items = [hair, hood(), hair_swapper("RUFF", :neck, "pinned")]
  world_of(items, rulebook: Rulebook { added: [layering(:torso, :back_hair)] })
}

test "the JSON gives each kind of row's items by tag" {
  rows = report_for(one_of_each(), 50).rows
  expect rows.map(row => json.encode(row.problem)) == [
    `{"kind":"contradictory_order","steps":[{"tag":null,"part":"torso","relation":"over","other":"back_hair"},{"tag":"LONG","part":"back_hair","relation":"over","other":"torso"}]}`,
    `{"kind":"contradictory_swaps","part":"back_hair","wanted_by":[{"tag":"HOOD","name":"HOOD","version":"tucked"},{"tag":"RUFF","name":"RUFF","version":"pinned"}],"layers_of":[{"tag":"LONG","name":"LONG"}]}`,
    `{"kind":"missing_alternate","tag":"LONG","name":"LONG","part":"back_hair","version":"tucked","needed_by":[{"tag":"HOOD","name":"HOOD"}]}`,
  ]
  expect rows[2].facings == [:right, :back, :left]
  expect rows[2].try_on.facing == :right and rows[2].try_on.wearing == ["LONG", "HOOD"]
}

test "both exports of a check that stopped early say so, with or without rows" {
  calls = each(0, 1)
  report = report_for(one_of_each(), calls)
  expect report.rows.size == calls
  expect report.as_text().starts_with("Wardrobe check: INCOMPLETE\nThis check is incomplete.")
  expect report.as_text().contains("Contradictory order found so far: none")
  expect not json.parse(report.as_json()).at("is_complete").bool()
  expect not report.as_text().contains("fits") and not report.as_json().contains("fits")
}

test "a switched-off rule is named unless its item no longer has it" {
  (kept, gone) = (layering(:pack, :torso), layering(:pack, :cloak))
  ids = [
    RuleId { owner: "SACK", rule: gone },
    RuleId { owner: "SACK", rule: kept },
    RuleId { owner: none, rule: gone },
  ]
  sack = Item { ..sample("SACK", :back, [:pack]), rules: [kept] }
  report = report_for(world_of([sack], rulebook: Rulebook { added: [gone], switched_off: ids }), 50)
  expect report.rules_switched_off.map(it => it.rule)
    == ["Your rule puts pack over cloak.", "SACK puts pack over torso."]
  expect report.rules_added.is_empty()
}

test "a pair is named once, even if it's retired or shares a slot, unless no item has its tag" {
  items = [
    Item { ..sample("RUFF", :neck, []), name: "Ruff", never_with: ["HOOD"], is_retired: true },
    Item { ..sample("HOOD", :head, []), name: "Hood", never_with: ["RUFF", "XNON", "BODY"] },
    Item { ..sample("HELM", :head, []), name: "Helm", never_with: ["HOOD"] },
  ]
  report = report_for(world_of(items), 50)
  expect json.encode(report.never_worn_together)
    == `[[{"tag":"HOOD","name":"Hood"},{"tag":"HELM","name":"Helm"}],[{"tag":"HOOD","name":"Hood"},{"tag":"RUFF","name":"Ruff"}]]`
  expect report.as_text()
    .contains("\nLeft out as never worn together:\n  Hood with Helm\n  Hood with Ruff\n\n")
}
