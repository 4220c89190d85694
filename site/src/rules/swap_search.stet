// Finds what swaps can do wrong in any outfit. Wearing more can only hide a layer or dispute it, so
// the layer's owner and the items that ask are nearly always enough to try.
import ./fitting { is_in_sight, lacks_alternate }
import ./item { Item, Layer }
import ./misfit { Dispute, Drawing, Misfit, Named, Sample, Wish, named }
import ./rack { Rack, can_meet, outfit_of, without_body }
import ./rig { Facing, Part }

pub fn find_drawings(owner: Frozen<Item>, rack: Rack) -> List<Misfit> {
  owner.layers.flat_map(layer => drawings_for(layer, owner, rack))
}

// The rows for one layer of the owner's, with one for each alternate that it lacks.
fn drawings_for(layer: Layer, owner: Frozen<Item>, rack: Rack) -> List<Misfit> {
  var rows = Map<Text, Misfit>()
  for asker in rack.askers(layer.part) {
    if not can_meet(owner, asker) { continue }
    others = rack.others_than(owner, [asker])
    facings = Facing.all.filter(facing => lacks_alternate(layer, others, facing))
    facing = facings.first() else continue
    alternate = asker.swaps[layer.part]
    edit row = rows.get_or_insert(alternate, Misfit {
      fault: :drawing(Drawing { owner: named(owner), part: layer.part, alternate, askers: [] }),
      facings,
      sample: Sample { outfit: outfit_of([owner, asker]), facing },
    })

    if edit row.fault is :drawing(drawing) { drawing.askers.push(named(asker)) }
  }

  rows.values()
}

// The rows for the asker at `at` among the part's, with one for each later asker that it can
// dispute a layer with.
pub fn find_disputes(part: Part, at: Size, rack: Rack) -> List<Misfit> {
  askers = rack.askers(part)
  first = askers[at]
  layers = rack.layers_of(part).filter(((owner, _)) => can_meet(owner, first))
  askers[at + 1..]
    .filter(second => can_meet(first, second) and first.swaps[part] != second.swaps[part])
    .filter_map(second => dispute_between(first, second, part, layers, askers, rack))
}

fn dispute_between(
  first: Frozen<Item>,
  second: Frozen<Item>,
  part: Part,
  layers: [(Frozen<Item>, Layer)],
  askers: [Frozen<Item>],
  rack: Rack,
) -> Misfit? {
  var owners = List<Named>(), seen = [false; 4]
  var smallest: (List<Frozen<Item>>, Facing)? = none
  for (owner, layer) in layers {
    if not can_meet(owner, second) { continue }
    var is_disputed = false
    for facing in Facing.all {
      group = group_showing(layer, owner, [first, second], facing, askers, rack) else continue
      is_disputed = true
      seen[Int(facing)] = true
      if smallest is not some((best, _)) or group.size < best.size { smallest = (group, facing) }
    }

    if is_disputed { owners.push(named(owner)) }
  }

  (group, facing) = try smallest
  Misfit {
    fault: :dispute(Dispute {
      part,
      first: wish_of(first, part),
      second: wish_of(second, part),
      owners,
    }),
    facings: Facing.all.filter(it => seen[Int(it)]),
    sample: Sample { outfit: outfit_of(group), facing },
  }
}

// The fewest items to wear for the pair's dispute over this layer to show. Where the layer has no
// art of its own or of theirs, it still shows if a third item asks for an alternate that has some.
fn group_showing(
  layer: Layer,
  owner: Frozen<Item>,
  pair: [Frozen<Item>],
  facing: Facing,
  askers: [Frozen<Item>],
  rack: Rack,
) -> List<Frozen<Item>>? {
  if is_in_sight(layer, rack.others_than(owner, pair), facing) {
    return without_body(pair + [owner])
  }

  if not layer.has_any_art(facing) { return none }
  third = try askers.first_where(
    asker => can_meet(owner, asker)
      and pair.all(item => can_meet(item, asker))
      and is_in_sight(layer, rack.others_than(owner, pair + [asker]), facing)
  )
  without_body(pair + [owner, third])
}

fn wish_of(asker: Frozen<Item>, part: Part) -> Wish {
  Wish { asker: named(asker), alternate: asker.swaps[part] }
}
