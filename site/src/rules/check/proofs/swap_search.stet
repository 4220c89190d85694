// What the rows for swaps have to cover, in terms of any outfit, and why small outfits are enough.
part of swap_search

// Whether some outfit on the racks leaves the owner's layer without the alternate that's wanted.
spec fn is_needed(
  wanted: Str,
  layer: Layer,
  owner: Frozen<Item>,
  asker: Frozen<Item>,
  facing: Facing,
  pool: Pool,
) -> Bool {
  asker.swaps.get(layer.part) == wanted and any others: List<Frozen<Item>> {
    pool.can_surround(owner, others)
      and is_among(asker, others)
      and (Spot { layer, others, facing }).lacks(wanted)
  }
}

spec fn asks_for(
  row: WardrobeProblem,
  wanted: Str,
  layer: Layer,
  owner: Frozen<Item>,
  asker: Frozen<Item>,
  facing: Facing,
) -> Bool {
  row.fault is :gap(gap, askers)
    and gap.owner == named(owner)
    and gap.part == layer.part
    and gap.alternate == wanted
    and askers.has(named(asker))
    and row.facings.has(facing)
}

// Each drawing that's needed has a row, with each direction and each item that needs it.
spec fn has_every_drawing(
  rows: [WardrobeProblem],
  layer: Layer,
  owner: Frozen<Item>,
  pool: Pool,
) -> Bool {
  every asker in pool.items {
    every facing: Facing {
      if asker.swaps.get(layer.part) is some(wanted)
          and is_needed(wanted, layer, owner, asker, facing, pool) {
        any row in rows { asks_for(row, wanted, layer, owner, asker, facing) }
      }
    }
  }
}

// Whether some outfit on the racks shows the owner's layer while the two want different alternates.
spec fn is_disputed(
  layer: Layer,
  owner: Frozen<Item>,
  first: Frozen<Item>,
  second: Frozen<Item>,
  facing: Facing,
  pool: Pool,
) -> Bool {
  any others: List<Frozen<Item>> {
    is_disputed_among(others, layer, owner, first, second, facing, pool)
  }
}

spec fn is_disputed_among(
  others: [Frozen<Item>],
  layer: Layer,
  owner: Frozen<Item>,
  first: Frozen<Item>,
  second: Frozen<Item>,
  facing: Facing,
  pool: Pool,
) -> Bool {
  spot = Spot { layer, others, facing }
  pool.can_surround(owner, others)
    and is_among(first, others)
    and is_among(second, others)
    and first.swaps.get(layer.part) is some(a)
    and second.swaps.get(layer.part) is some(b)
    and a != b
    and not spot.is_hidden()
    and not spot.is_blank()
}

spec fn tells_of(
  row: WardrobeProblem,
  part: Part,
  owner: Frozen<Item>,
  first: Frozen<Item>,
  second: Frozen<Item>,
  facing: Facing,
) -> Bool {
  row.fault is :dispute(dispute)
    and dispute.part == part
    and dispute.first.asker == named(first)
    and dispute.second.asker == named(second)
    and dispute.owners.has(named(owner))
    and row.facings.has(facing)
}

// The two items' row has each item whose layer of the part they can dispute, and each direction.
spec fn has_the_dispute(
  rows: [WardrobeProblem],
  first: Frozen<Item>,
  second: Frozen<Item>,
  part: Part,
  pool: Pool,
) -> Bool {
  every owner in pool.items {
    every layer in owner.layers {
      every facing: Facing {
        if layer.part == part and is_disputed(layer, owner, first, second, facing, pool) {
          any row in rows { tells_of(row, part, owner, first, second, facing) }
        }
      }
    }
  }
}

spec fn has_every_asker(askers: [Frozen<Item>], part: Part, pool: Pool) -> Bool {
  every item in pool.items {
    not item.swaps.has(part) or item.hides.has(part) or is_among(item, askers)
  }
}

spec fn is_enough(
  group: [Frozen<Item>],
  layer: Layer,
  owner: Frozen<Item>,
  facing: Facing,
  pool: Pool,
) -> Bool {
  spot = Spot { layer, others: (group + [pool.body]).filter(item => item.tag != owner.tag), facing }
  not spot.is_hidden() and not spot.is_blank()
}

spec fn is_third(
  third: Frozen<Item>,
  layer: Layer,
  owner: Frozen<Item>,
  first: Frozen<Item>,
  second: Frozen<Item>,
  facing: Facing,
  pool: Pool,
) -> Bool {
  layer.has_any_art(facing)
    and can_meet(owner, third)
    and can_meet(first, third)
    and can_meet(second, third)
    and is_enough([first, second, third], layer, owner, facing, pool)
}

proof fn three_are_enough(
  others: [Frozen<Item>],
  layer: Layer,
  owner: Frozen<Item>,
  first: Frozen<Item>,
  second: Frozen<Item>,
  facing: Facing,
  askers: [Frozen<Item>],
  pool: Pool,
) {
  require has_every_asker(askers, layer.part, pool)
  claim if is_disputed_among(others, layer, owner, first, second, facing, pool) {
    is_enough([first, second], layer, owner, facing, pool)
      or any third in askers { is_third(third, layer, owner, first, second, facing, pool) }
  }

  if not is_disputed_among(others, layer, owner, first, second, facing, pool) { return }
  spot = Spot { layer, others, facing }
  if not spot.plain_shapes().is_empty() {
    prove is_enough([first, second], layer, owner, facing, pool)
    return
  }

  third = others.first_where(
    other => other.swaps.get(layer.part) is some(wanted) and not spot.shapes_as(wanted).is_empty()
  ) else return
  if identical(third, first) or identical(third, second) {
    prove is_enough([first, second], layer, owner, facing, pool)
  } else {
    prove is_among(third, askers)
    prove layer.has_any_art(facing)
    prove is_enough([first, second, third], layer, owner, facing, pool)
    prove is_third(third, layer, owner, first, second, facing, pool)
  }
}
