// What the page has worked out about the outfit.
import widgets/tabs
import ./layer_list { LayerList }
import ./problem_list { ProblemList }
import ./rule_list { RuleList }

table Detail | label: Str {
  layers     | "Layers"
  rules      | "Rules"
}

pub view Inspector() {
  var detail = Detail.layers

  <ProblemList/>
  <tabs.Tabs
    id="details"
    aria-label="Details"
    items={Detail.all}
    selected={@detail}
    on.select={@detail = value}
  >
    view label(tab) { {tab.label} }
  </tabs.Tabs>
  <tabs.Panel id="details" class="details">
    match @detail {
      :layers => <LayerList/>
      :rules => <RuleList/>
    }
  </tabs.Panel>
}
