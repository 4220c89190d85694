import ../item { Item, Layer }
import ../problems/problem { Named }
import ../reading/item_text { read_item }
import ../rig { Facing, Part }

// Its alternates are absent, half drawn, shared between parts or versions, or begun and left empty.
const coat = """
  item XCOT Coat
  slot top
  layer shirt as plain open
    front: dye oval 0 150 20 20
  layer right_sleeve left_sleeve
    all: dye oval 0 150 9 9
  layer right_sleeve left_sleeve as torn
    back: nothing
  # layer left_sleeve as open
    layer  shirt  as  torn
    side: dye oval 0 150 8 8
  layer right_sleeve as open # torn comes later
  """

type Version = torn | open
type CoatLayer = Size where it < 3

// One press of “Draw it”, and the line that the artist then writes, if any.
data Visit { layer: CoatLayer, version: Version, facing: Facing?, is_nothing: Bool }
type Visits = List<Visit> where it.size <= 12

// How many shapes each alternate has, from each direction that counts as drawn.
fn shape_counts(item: Item) -> Map<(Part, Text, Facing), Int> {
  var counts = Map<(Part, Text, Facing), Int>()
  for layer in item.layers {
    for version, art in layer.alternates {
      for facing, shapes in art.views { counts[(layer.part, version, facing)] = shapes.size }
    }
  }

  counts
}

fn without_alternates(item: Item) -> Item {
  Item { ..item, source: "", layers: item.layers.map(it => Layer { ..it, alternates: Map() }) }
}

test "an item gains just what the artist writes, and one place to write it" (visits: Visits) {
  original = read_item(coat)
  var source: Text = coat, wanted = shape_counts(original)
  for visit in visits {
    part = original.layers[visit.layer].part
    owner = Named { tag: original.tag, name: original.name }
    gap = Gap { owner, part, alternate: visit.version.name }
    heading = "layer {part.name} as {gap.alternate}"
    var line = ""
    if visit.facing is some(facing) {
      line = "{facing.name}: {if visit.is_nothing { "nothing" } else { "dye oval 0 99 5 5" }}"
      wanted.get_or_insert((part, gap.alternate, facing), 0) += if visit.is_nothing { 0 } else { 1 }
    }

    stub = with_stub(source, gap)
    expect with_stub(stub.above + stub.below, gap) == stub
    source = stub.above + line + stub.below
    item = read_item(source)
    expect shape_counts(item) == wanted
    expect without_alternates(item) == without_alternates(original)
    expect source.lines().count(it => it.cut('#').0.words().list().join(" ") == heading) == 1
  }
}
