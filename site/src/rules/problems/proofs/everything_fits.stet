// What the page's verdict means, from the outfit all the way to the list of problems.
part of outfit_problem

// The page says "Everything fits" when there are no problems.
pub proof fn everything_fits(
  body: Frozen<Item>,
  outfit: Outfit,
  wardrobe: Wardrobe,
  rulebook: Rulebook,
  facing: Facing,
) {
  claim if dress(body, outfit, wardrobe, rulebook) returns figure
      and figure.stacks() returns stacks
      and find_problems(stacks) returns problems
      and problems.is_empty() {
    keeps_every_rule(stacks[Int(facing)].layers, rulebook, figure.pieces, facing)
      and has_every_alternate(figure.pieces, facing)
  }

  if dress(body, outfit, wardrobe, rulebook) returns figure
      and figure.stacks() returns stacks
      and find_problems(stacks) returns problems
      and problems.is_empty() {
    stack = stacks[Int(facing)]
    no_loops_means_no_broken_rules(stack, figure.rulings, rulebook, figure.pieces)
    no_gaps_means_all_is_drawn(stack, figure.pieces)
  }
}

// This is about every rule of the artist's or of a worn item's that hasn't been switched off.
spec fn keeps_every_rule(
  layers: [Fitted],
  rulebook: Rulebook,
  pieces: [Piece],
  facing: Facing,
) -> Bool {
  every id: RuleId {
    if rulebook.bears_on(id, pieces)
        and not rulebook.switched_off.has(id)
        and id.rule.facings.has(facing) {
      every at, layer in layers {
        every other_at, other in layers {
          if layer.part == id.rule.part and id.rule.others.has(other.part) {
            if id.rule.relation == :over { at > other_at } else { at < other_at }
          }
        }
      }
    }
  }
}

// Each layer that shows has been drawn in the alternate that's asked of it, and just one is asked.
spec fn has_every_alternate(pieces: [Piece], facing: Facing) -> Bool {
  every piece in pieces {
    every layer in piece.item.layers { is_ready(spot_of(layer, piece, pieces, facing)) }
  }
}

spec fn is_ready(spot: Spot) -> Bool {
  spot.is_hidden() or spot.plain_shapes().is_empty() or every other in spot.others {
    if other.swaps.get(spot.layer.part) is some(wanted) {
      spot.is_drawn_as(wanted) and spot.agrees_on(wanted)
    }
  }
}

proof fn no_loops_means_no_broken_rules(
  stack: Stack,
  rulings: [Ruling],
  rulebook: Rulebook,
  pieces: [Piece],
) {
  require is_clean(stack) and rulebook.gives(rulings, pieces)
  require breaks_no_rule_silently(stack.layers, stack.loops, rulings, stack.facing)
  claim keeps_every_rule(stack.layers, rulebook, pieces, stack.facing)
}

proof fn no_gaps_means_all_is_drawn(stack: Stack, pieces: [Piece]) {
  require is_clean(stack) and has_every_layer(stack.layers + stack.hidden, pieces, stack.facing)
  require every layer in stack.hidden { layer.fit is :hidden(_) }
  claim has_every_alternate(pieces, stack.facing)
}
