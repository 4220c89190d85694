// Finds what swaps can do wrong in any outfit. Wearing more can only hide a layer or dispute it, so
// the layer's owner and the items that ask are nearly always enough to try.
import ../item { Item, Layer }
import ../layers/fitting { is_in_sight, lacks_alternate }
import ../layers/spot { Spot }
import ../problems/problem { Gap, Named, named }
import ../rig { Facing, Part }
import ./pool { Pool, can_meet, is_among, outfit_of, without_body }
import ./wardrobe_problem { Dispute, Sample, WardrobeProblem, Wish }

part proofs/swap_search

pub fn find_drawings(owner: Frozen<Item>, pool: Pool) -> List<WardrobeProblem> {
  claim every layer in owner.layers { has_every_drawing(result, layer, owner, pool) }

  owner.layers.flat_map(layer => drawings_for(layer, owner, pool))
}

// The rows for one layer of the owner's, with one for each alternate that it lacks.
fn drawings_for(layer: Layer, owner: Frozen<Item>, pool: Pool) -> List<WardrobeProblem> {
  claim has_every_drawing(result, layer, owner, pool)

  askers = pool.askers(layer.part)
  alternates = Set.of(askers.map(asker => asker.swaps[layer.part])).keys()
  prove every asker in pool.items {
    every facing: Facing {
      if asker.swaps.get(layer.part) is some(wanted)
          and is_needed(wanted, layer, owner, asker, facing, pool) {
        is_among(asker, askers) and alternates.has(wanted)
      }
    }
  }

  var rows = List<WardrobeProblem>()
  for done, wanted in alternates {
    invariant every earlier in alternates[..done] {
      every asker in askers {
        every facing: Facing {
          if is_needed(earlier, layer, owner, asker, facing, pool) {
            any row in rows { asks_for(row, earlier, layer, owner, asker, facing) }
          }
        }
      }
    }

    if drawing_of(wanted, layer, owner, askers, pool) is some(row) { rows.push(row) }
  }

  rows
}

fn drawing_of(
  wanted: Str,
  layer: Layer,
  owner: Frozen<Item>,
  askers: [Frozen<Item>],
  pool: Pool,
) -> WardrobeProblem? {
  proved require every asker in askers { not asker.hides.has(layer.part) }
  claim every asker in askers {
    every facing: Facing {
      if is_needed(wanted, layer, owner, asker, facing, pool) {
        result is some(row) and asks_for(row, wanted, layer, owner, asker, facing)
      }
    }
  }

  alike = askers.filter(asker => asker.swaps.get(layer.part) == wanted and can_meet(owner, asker))
  first = try alike.first()
  others = pool.others_than(owner, [first])
  facings = Facing.all.filter(facing => lacks_alternate(layer, others, facing))
  prove is_among(first, others)
  prove every asker in askers {
    every facing: Facing {
      if is_needed(wanted, layer, owner, asker, facing, pool) {
        (Spot { layer, others, facing }).lacks(wanted)
      }
    }
  }

  sample = Sample { outfit: outfit_of([owner, first]), facing: try facings.first() }
  gap = Gap { owner: named(owner), part: layer.part, alternate: wanted }
  WardrobeProblem { fault: :gap(gap, alike.map(named)), facings, sample }
}

// The rows for the asker at `at` among the part's, with one for each later asker that it can
// dispute a layer with.
pub fn find_disputes(part: Part, at: Size, pool: Pool) -> List<WardrobeProblem> {
  spec all = pool.askers(part)
  require at < pool.askers(part).size
  claim every second in all[at + 1..] { has_the_dispute(result, all[at], second, part, pool) }

  (askers, layers) = (pool.askers(part), pool.layers_of(part))
  first = askers[at]
  later = askers[at + 1..]
  var rows = List<WardrobeProblem>()
  for done, second in later {
    invariant every earlier in later[..done] { has_the_dispute(rows, first, earlier, part, pool) }

    if not can_meet(first, second) or first.swaps[part] == second.swaps[part] { continue }
    if dispute_between(first, second, part, layers, askers, pool) is some(row) { rows.push(row) }
  }

  rows
}

// A direction from which a dispute shows, and the fewest items that it takes.
data Showing { facing: Facing, group: List<Frozen<Item>> }

fn dispute_between(
  first: Frozen<Item>,
  second: Frozen<Item>,
  part: Part,
  layers: [(Frozen<Item>, Layer)],
  askers: [Frozen<Item>],
  pool: Pool,
) -> WardrobeProblem? {
  proved require has_every_asker(askers, part, pool) and every it in layers { it.1.part == part }
  claim every it in layers {
    every facing: Facing {
      if is_disputed(it.1, it.0, first, second, facing, pool) {
        result is some(row) and tells_of(row, part, it.0, first, second, facing)
      }
    }
  }

  var owners = List<Named>(), showings = List<Showing>()
  for done, (owner, layer) in layers {
    invariant every it in layers[..done] {
      every facing: Facing {
        if is_disputed(it.1, it.0, first, second, facing, pool) {
          owners.has(named(it.0)) and any showing in showings { showing.facing == facing }
        }
      }
    }

    own = showings_of(layer, owner, first, second, askers, pool)
    if not own.is_empty() { owners.push(named(owner)) }
    showings += own
  }

  smallest = try showings.min_by(showing => showing.group.size)
  WardrobeProblem {
    fault: :dispute(Dispute {
      part,
      first: wish_of(first, part),
      second: wish_of(second, part),
      owners,
    }),
    facings: Facing.all.filter(facing => showings.any(showing => showing.facing == facing)),
    sample: Sample { outfit: outfit_of(smallest.group), facing: smallest.facing },
  }
}

fn showings_of(
  layer: Layer,
  owner: Frozen<Item>,
  first: Frozen<Item>,
  second: Frozen<Item>,
  askers: [Frozen<Item>],
  pool: Pool,
) -> List<Showing> {
  proved require has_every_asker(askers, layer.part, pool)
  claim every facing: Facing {
    if is_disputed(layer, owner, first, second, facing, pool) {
      any showing in result { showing.facing == facing }
    }
  }

  var showings = List<Showing>()
  for done, facing in Facing.all {
    invariant every earlier: Facing {
      if Int(earlier) < done and is_disputed(layer, owner, first, second, earlier, pool) {
        any showing in showings { showing.facing == earlier }
      }
    }

    if showing_of(layer, owner, first, second, facing, askers, pool) is some(showing) {
      showings.push(showing)
    }
  }

  showings
}

// Where the layer has no art of its own or for either of the two, their dispute still shows if a
// third item asks for an alternate that has some.
fn showing_of(
  layer: Layer,
  owner: Frozen<Item>,
  first: Frozen<Item>,
  second: Frozen<Item>,
  facing: Facing,
  askers: [Frozen<Item>],
  pool: Pool,
) -> Showing? {
  proved require has_every_asker(askers, layer.part, pool)
  claim if is_disputed(layer, owner, first, second, facing, pool) {
    result is some(showing) and showing.facing == facing
  }

  prove every others: List<Frozen<Item>> {
    if is_disputed_among(others, layer, owner, first, second, facing, pool) {
      is_enough([first, second], layer, owner, facing, pool)
        or any third in askers { is_third(third, layer, owner, first, second, facing, pool) }
    }
  } by {
    three_are_enough(others, layer, owner, first, second, facing, askers, pool)
  }

  if not can_meet(owner, first) or not can_meet(owner, second) { return none }
  if shows_with([first, second], layer, owner, facing, pool) {
    return Showing { facing, group: without_body([first, second, owner]) }
  }

  if not layer.has_any_art(facing) { return none }
  for done, third in askers {
    invariant every other in askers[..done] {
      not is_third(other, layer, owner, first, second, facing, pool)
    }

    if can_meet(owner, third)
        and can_meet(first, third)
        and can_meet(second, third)
        and shows_with([first, second, third], layer, owner, facing, pool) {
      return Showing { facing, group: without_body([first, second, owner, third]) }
    }
  }

  none
}

fn shows_with(
  group: [Frozen<Item>],
  layer: Layer,
  owner: Frozen<Item>,
  facing: Facing,
  pool: Pool,
) -> Bool {
  claim result == is_enough(group, layer, owner, facing, pool)

  is_in_sight(layer, pool.others_than(owner, group), facing)
}

fn wish_of(asker: Frozen<Item>, part: Part) -> Wish {
  Wish { asker: named(asker), alternate: asker.swaps[part] }
}
