// The rules that could run in a loop from one direction if everything were worn at once, and the
// items that bear on those. Any outfit's loops are among them.
import ../item { Item, Layer, Relation, Rule }
import ../layers/figure { Step }
import ../layers/rulebook { RuleId, Rulebook }
import ../pairs { pairs_among }
import ../rig { Facing, Part, Slot }
import ../tag { Tag }
import ./pool { Pool }

// One sentence of a loop's card. `owner` is none for the artist's own rules. Two of an owner's
// rules can say the same thing, and that's one line.
pub data Line { owner: Tag?, part: Part, relation: Relation, other: Part }

pub fn line_of(step: Step) -> Line {
  Line { owner: step.ruling.id.owner, part: step.part, relation: step.relation, other: step.other }
}

// A loop's lines from the bottom up. They start at the same one, wherever its card starts.
pub fn lines_of(steps: [Step]) -> List<Line> {
  lines = steps.reversed().map(line_of)
  first = lines.min_by(line => Int(line.lower())) else return []
  at = lines.find(first) else panic("it's one of them")
  lines[at..] + lines[..at]
}

pub fn Line.lower(self) -> Part {
  if @relation == :over { @other } else { @part }
}

pub fn Line.upper(self) -> Part {
  if @relation == :over { @part } else { @other }
}

// While the item `owner` is worn, one part has to go under another.
pub data Strand { owner: Size, lower: Part, upper: Part }

// The ways into and out of a part, and the items that have a layer of it or swap it.
pub data Knot {
  ups: List<Size> = [],
  downs: List<Size> = [],
  suppliers: List<(Size, Layer)> = [],
  askers: List<Size> = [],
}

// Items and strands go by their places in these lists. The body is item 0, and has the artist's
// rules too. Of several items that are alike as far as these loops go, one stands for them all.
// `never_with` has, for each item, those that it's never worn with.
pub data Tangle {
  facing: Facing,
  items: List<Frozen<Item>>,
  never_with: List<List<Size>>,
  strands: List<Strand>,
  strand_of: Map<Line, Size>,
  knots: List<Knot>,
}

pub fn Tangle.new(pool: Pool, rulebook: Rulebook, facing: Facing) -> Tangle {
  lines = looping(lines_in_force(pool, rulebook, facing), pool, facing)
  parts = Set.of(lines.map(line => line.lower()))
  var tangle = Tangle {
    facing,
    items: [],
    never_with: [],
    strands: [],
    strand_of: Map(),
    knots: Part.all.map(_ => Knot {}),
  }

  var kinds = Map<Kind, Size>(), strands = Map<Strand, Size>()
  var by_owner = Map<Tag, List<Line>>()
  for line in lines {
    by_owner.get_or_insert(line.owner else pool.body.tag, []).push(line)
  }

  // No loop calls for the other items, so their pairs needn't tell any two items apart.
  never_with = never_with_among(
    pool.items[1..].filter(
      item => by_owner.has(item.tag)
        or not layers_among(item, parts, facing).is_empty()
        or item.swaps.any((part, _) => parts.has(part))
    )
  )

  var number_of = Map<Tag, Size>()
  for at, item in pool.items {
    own = by_owner.get(item.tag) else []
    slot = if at == 0 { none } else { item.slot }
    kind = Kind {
      ..kind_of(item, slot, own, parts, facing),
      never_with: never_with.get(item.tag) else [],
    }

    if not kinds.has(kind) { kinds[kind] = tangle.add_item(item, parts) }
    number_of[item.tag] = kinds[kind]
    for line in own {
      strand = Strand { owner: kinds[kind], lower: line.lower(), upper: line.upper() }
      if not strands.has(strand) { strands[strand] = tangle.add_strand(strand) }
      tangle.strand_of[line] = strands[strand]
    }
  }

  tangle.never_with =
    kinds.keys().map(kind => Set.of(kind.never_with.map(tag => number_of[tag])).keys())
  tangle
}

// What each item is never worn with, whichever of the two has the line.
fn never_with_among(items: [Frozen<Item>]) -> Map<Tag, List<Tag>> {
  var never_with = Map<Tag, List<Tag>>()
  for (first, second) in pairs_among(items) {
    never_with.get_or_insert(items[first].tag, []).push(items[second].tag)
    never_with.get_or_insert(items[second].tag, []).push(items[first].tag)
  }

  never_with
}

fn Tangle.add_item(edit self, item: Frozen<Item>, parts: Set<Part>) -> Size {
  number = @items.size
  @items.push(item)
  for layer in layers_among(item, parts, @facing) {
    @knots[Int(layer.part)].suppliers.push((number, layer))
  }

  for part, _ in item.swaps { @knots[Int(part)].askers.push(number) }
  number
}

fn Tangle.add_strand(edit self, strand: Strand) -> Size {
  number = @strands.size
  @strands.push(strand)
  @knots[Int(strand.lower)].ups.push(number)
  @knots[Int(strand.upper)].downs.push(number)
  number
}

fn lines_in_force(pool: Pool, rulebook: Rulebook, facing: Facing) -> List<Line> {
  switched_off = Set.of(rulebook.switched_off)
  added = rulebook.added.map(rule => RuleId { owner: none, rule })
  own = pool.items.flat_map(item => item.rules.map(rule => RuleId { owner: item.tag, rule }))
  (added + own)
    .filter(id => id.rule.facings.has(facing) and not switched_off.has(id))
    .flat_map(id => {
      id.rule.others.map(other => Line {
        owner: id.owner,
        part: id.rule.part,
        relation: id.rule.relation,
        other,
      })
    })
}

// Keeps the lines that have a way back, through parts that something has art for.
fn looping(lines: [Line], pool: Pool, facing: Facing) -> List<Line> {
  drawn = Set.of(
    pool.items.flat_map(
      item => item.layers.filter(layer => layer.has_any_art(facing)).map(layer => layer.part)
    )
  )
  seen = lines.filter(line => drawn.has(line.part) and drawn.has(line.other))
  count = Part.all.size
  var is_under = List.filled(count, List.filled(count, false))
  for line in seen { is_under[Int(line.lower())][Int(line.upper())] = true }
  for middle in 0..count {
    for lower in 0..count {
      if not is_under[lower][middle] { continue }
      for upper in 0..count {
        if is_under[middle][upper] { is_under[lower][upper] = true }
      }
    }
  }

  seen.filter(line => is_under[Int(line.upper())][Int(line.lower())])
}

// All that an item can do to make a loop or to break one. The body has no slot.
data Kind {
  slot: Slot?,
  strands: List<(Part, Part)>,
  layers: List<Outline>,
  hides: List<Part>,
  swaps: List<(Part, Text)>,
  never_with: List<Tag> = [],
}

// `exceptions` are the alternates that show where the plain art doesn't, or the other way round.
data Outline { part: Part, has_plain_art: Bool, exceptions: List<Text> }

fn kind_of(item: Frozen<Item>, slot: Slot?, own: [Line], parts: Set<Part>, facing: Facing) -> Kind {
  Kind {
    slot,
    strands: own.map(line => (line.lower(), line.upper())),
    layers: layers_among(item, parts, facing).map(layer => outline_of(layer, facing)),
    hides: item.hides.filter(part => parts.has(part)),
    swaps: item.swaps.keys().filter(part => parts.has(part)).map(part => (part, item.swaps[part])),
  }
}

fn outline_of(layer: Layer, facing: Facing) -> Outline {
  has_plain_art = layer.plain.has_shapes(facing)
  exceptions = layer.alternates.keys().filter(name => {
    art = layer.alternates[name]
    art.views.has(facing) and art.has_shapes(facing) != has_plain_art
  })

  Outline { part: layer.part, has_plain_art, exceptions }
}

fn layers_among(item: Frozen<Item>, parts: Set<Part>, facing: Facing) -> List<Layer> {
  item.layers.filter(layer => parts.has(layer.part) and layer.has_any_art(facing))
}
