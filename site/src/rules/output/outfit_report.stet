// What's exported: the layer lists, the missing alternates, the contradictions and the share code.
import json { Json }
import ../codes/code_text
import ../codes/share_code
import ../layers/figure { Figure, Stack }
import ../layers/fitting { Fitted }
import ../layers/rulebook { added_among, switched_off_among }
import ../outfit { Outfit }
import ../problems/outfit_problem { OutfitProblem, find_problems }
import ../problems/wording { ruling_sentence, section, with_facings }
import ../rig { Facing, Part }
import ../tag { Tag }
import ../wardrobe { Wardrobe }

type Status = ok | missing | contradicted

// `place` counts from 1 at the back. A layer in a loop of rules has none.
data LayerEntry {
  place: Int?,
  tag: Tag,
  item: Text,
  part: Part,
  version: Text?,
  dye: Text,
  status: Status,
}

LayerEntry is Json { writes_null = true }

data View { facing: Facing, layers: List<LayerEntry>, hidden: List<Text> }

data MissingEntry {
  tag: Tag,
  item: Text,
  part: Part,
  version: Text,
  needed_by: Text,
  facings: List<Facing>,
}

data ContradictionEntry { rules: List<Text>, facings: List<Facing> }

pub type OutfitReport {
  share_code: Text,
  contradictions: List<ContradictionEntry>,
  missing_alternates: List<MissingEntry>,
  rules_added: List<Text>,
  rules_switched_off: List<Text>,
  stowed: List<Text>,
  views: List<View>,
}

pub OutfitReport is Json

pub fn OutfitReport.new(outfit: Outfit, wardrobe: Wardrobe, figure: Figure) -> OutfitReport {
  claim code_text.spells(result.share_code, share_code.choices_of(outfit, wardrobe))
  claim if figure.stacks() returns stacks {
    result.views.size == stacks.size and every i, stack in stacks { result.views[i].lists(stack) }
  }

  claim if figure.stacks() returns stacks and find_problems(stacks) returns problems {
    result.tells_of(problems)
  }

  stacks = figure.stacks()
  problems = find_problems(stacks)
  OutfitReport {
    share_code: share_code.encode(outfit, wardrobe),
    contradictions: problems
      .filter(it => it.is_contradiction())
      .map(it => ContradictionEntry { rules: it.sentences(), facings: it.facings }),
    missing_alternates: problems.filter_map(missing_entry),
    rules_added: added_among(figure.rulings).map(ruling_sentence),
    rules_switched_off: switched_off_among(figure.rulings).map(ruling_sentence),
    stowed: wardrobe.stowed_in(outfit).map(item => item.name),
    views: stacks.map(view_of),
  }
}

// Whether the report has each of the problems, and no others.
spec fn OutfitReport.tells_of(self, problems: [OutfitProblem]) -> Bool {
  contradictions = problems.filter(problem => problem.fault is not :gap(_, _))
  @contradictions.size == contradictions.size
    and (every i, problem in contradictions {
      @contradictions[i].facings == problem.facings
        and @contradictions[i].rules == problem.sentences()
    })
    and (every problem in problems {
      problem.fault is not :gap(_, _)
        or any entry in @missing_alternates { entry.tells_of(problem) }
    })
    and (every entry in @missing_alternates {
      any problem in problems { entry.tells_of(problem) }
    })
}

spec fn MissingEntry.tells_of(self, problem: OutfitProblem) -> Bool {
  problem.fault is :gap(gap, asker)
    and (@tag, @item, @part) == (gap.owner.tag, gap.owner.name, gap.part)
    and (@version, @needed_by) == (gap.alternate, asker)
    and @facings == problem.facings
}

// Whether the view has the stack's layers, in its order.
spec fn View.lists(self, stack: Stack) -> Bool {
  @facing == stack.facing
    and @hidden.size == stack.hidden.size
    and @layers.size == stack.layers.size
    and every at, layer in stack.layers { @layers[at].lists(layer, at + 1) }
}

spec fn LayerEntry.lists(self, layer: Fitted, place: Int) -> Bool {
  (@tag, @item, @part) == (layer.tag, layer.item_name, layer.part)
    and (if layer.is_in_loop { @place is none } else { @place == place })
    and (@status == :contradicted) == (layer.is_in_loop or layer.fit is :disputed(_))
    and (@status == :missing) == (not layer.is_in_loop and layer.fit is :missing(_))
    and match layer.fit {
      :plain | :hidden(_) => @version == "plain"
      :swapped(request) | :missing(request) => @version == request.alternate
      :disputed(_) => @version is none
    }
}

fn missing_entry(problem: OutfitProblem) -> MissingEntry? {
  :gap(gap, asker) = problem.fault else return none
  MissingEntry {
    tag: gap.owner.tag,
    item: gap.owner.name,
    part: gap.part,
    version: gap.alternate,
    needed_by: asker,
    facings: problem.facings,
  }
}

fn view_of(stack: Stack) -> View {
  claim result.lists(stack)

  View {
    facing: stack.facing,
    layers: List.filled_by(stack.layers.size, at => layer_entry(stack.layers[at], at + 1)),
    hidden: stack.hidden.map(layer => layer.label()),
  }
}

fn layer_entry(layer: Fitted, place: Int) -> LayerEntry {
  // An export never passes off a contradiction as settled.
  claim result.lists(layer, place)

  LayerEntry {
    place: if layer.is_in_loop { none } else { place },
    tag: layer.tag,
    item: layer.item_name,
    part: layer.part,
    version: match layer.fit {
      :swapped(request) | :missing(request) => request.alternate
      :disputed(_) => none
      :plain | :hidden(_) => "plain"
    },
    dye: layer.dye.name,
    status: if layer.is_unsettled() {
      :contradicted
    } else if layer.fit is :missing(_) {
      :missing
    } else {
      :ok
    },
  }
}

pub fn OutfitReport.as_json(self) -> Text { json.pretty(json.encode(self)) }

pub fn OutfitReport.as_text(self) -> Text {
  contradictions = @contradictions.map(it => with_facings(it.rules, it.facings))
  var text = "Share code: {@share_code}\n"
  text += section("Contradictions", contradictions)
  text += section("Missing alternates", @missing_alternates.map(missing_line))
  if not @rules_added.is_empty() { text += section("Rules added", @rules_added) }
  if not @rules_switched_off.is_empty() {
    text += section("Rules switched off", @rules_switched_off)
  }

  if not @stowed.is_empty() { text += section("Stowed", @stowed) }
  for side in @views {
    lines = side.layers.map(layer_line) + side.hidden.map(label => "    {label} (hidden)")
    text += section("Layers facing {side.facing.name}, from back to front", lines)
  }

  text
}

fn missing_line(entry: MissingEntry) -> Text {
  words = "{entry.item}: {entry.part.label()}, {entry.version}, for {entry.needed_by}"
  with_facings([words], entry.facings)
}

fn layer_line(entry: LayerEntry) -> Text {
  place = entry.place.map(number => "{number}") else "?"
  var line = "{place.pad_start(2)}. {entry.item}: {entry.part.label()}"
  if entry.version is some(version) and version != "plain" { line += ", {version}" }
  if entry.status != :ok { line += " ({entry.status.name.upper_ascii()})" }
  line
}
