// Puts numbered layers in a drawing order. Their numbers give the usual order, which holds except
// where a link says otherwise. To make room for a link, layers of different items change places
// sooner than layers of one item do.
import ../tag { Tag }
import ./loops { Link, cuts_off, find_loops, has_no_way_back, is_in_a_loop, is_loop, is_named }

part proofs/ordering

// `order` runs from back to front. It means nothing among the layers of a loop.
pub data Ordering { order: List<Size>, loops: List<List<Link>> }

// The layer `under` is to be drawn before the layer `over`, for a rule's sake or for their item's.
data Constraint { under: Size, over: Size }

pub spec fn keeps(order: [Size], under: Size, over: Size) -> Bool {
  every later in 0..order.size {
    every earlier in 0..=later { not (order[earlier] == over and order[later] == under) }
  }
}

pub spec fn is_behind(order: [Size], under: Size, over: Size) -> Bool {
  (order.find(under) else order.size) < (order.find(over) else order.size)
}

spec fn obeys(order: [Size], constraints: [Constraint]) -> Bool {
  every constraint in constraints { is_behind(order, constraint.under, constraint.over) }
}

// Whether these are two layers of one item, in their usual order.
spec fn is_usual(constraint: Constraint, owners: [Tag]) -> Bool {
  constraint.under < constraint.over < owners.size
    and owners[constraint.under] == owners[constraint.over]
}

// Whether any two layers of one item that have their usual order in `other` have it in `order` too.
pub spec fn is_as_usual_as(order: [Size], other: [Size], owners: [Tag]) -> Bool {
  every constraint: Constraint {
    if is_usual(constraint, owners) and is_behind(other, constraint.under, constraint.over) {
      is_behind(order, constraint.under, constraint.over)
    }
  }
}

// Whether every group of layers has one that can be drawn before the rest.
spec fn can_be_sorted(constraints: [Constraint]) -> Bool {
  every group: List<Size> { group.is_empty() or has_a_bottom(group, constraints) }
}

spec fn has_a_bottom(group: [Size], constraints: [Constraint]) -> Bool {
  any layer in group { not is_held_up(layer, constraints, group) }
}

spec fn is_closed(above: Set<Size>, constraints: [Constraint]) -> Bool {
  every constraint in constraints {
    if above.has(constraint.under) { above.has(constraint.over) }
  }
}

// `owners` has the item that each layer belongs to.
pub fn arrange(owners: [Tag], links: [Link]) -> Ordering {
  // No layer is lost or drawn twice.
  claim result.order.size == owners.size
  claim every layer in 0..owners.size { result.order.has(layer) }
  claim is_permutation(result.order, range_list(0, owners.size))

  // No rule is broken in silence.
  claim every link in links {
    keeps(result.order, link.under, link.over) or is_named(link, result.loops)
  }

  // No rule wins a contradiction in silence, either.
  claim every link in links {
    if is_in_a_loop(link, links) { is_named(link, result.loops) }
  }

  claim every link in links { is_named(link, result.loops) or has_no_way_back(link, links) }

  // There are no false alarms.
  claim every found in result.loops { is_loop(found, links) }

  // No item covers its own layers needlessly. Any other order that puts two of them back has to
  // break a rule, or turn two others round.
  claim every other: List<Size> {
    is_allowed = every link in links {
      is_named(link, result.loops) or is_behind(other, link.under, link.over)
    }

    if is_allowed and is_as_usual_as(other, result.order, owners) {
      is_as_usual_as(result.order, other, owners)
    }
  }

  // Nothing moves unless a rule is against the usual order.
  claim if every link in links { link.under < link.over } {
    result.order == range_list(0, owners.size)
  }

  // Whatever the rules say, there's an answer.
  claim never panics
  claim terminates

  found = find_loops(links)
  undisputed = links.filter(link => not is_named(link, found))
  ruled = undisputed.map(link => Constraint { under: link.under, over: link.over })
  prove every group: List<Size> { group.is_empty() or has_a_bottom(group, ruled) } by {
    undisputed_links_leave_a_bottom(group, ruled, undisputed, links)
  }

  // Most lists need no more than this, and Check wardrobe makes thousands of them.
  order = sort_layers(owners.size, ruled)
  if not turns_an_item_round(order, owners) { return Ordering { order, loops: found } }

  constraints = with_usual_constraints(ruled, owners)
  Ordering { order: sort_layers(owners.size, constraints), loops: found }
}

fn turns_an_item_round(order: [Size], owners: [Tag]) -> Bool {
  claim result or every constraint: Constraint {
    if is_usual(constraint, owners) { keeps(order, constraint.under, constraint.over) }
  }

  for at, layer in order {
    if order[..at].any(behind => behind > layer and owners[behind] == owners[layer]) { return true }
  }

  false
}

// Holds each layer over those of its own item that it usually covers, wherever that makes no loop.
// The layers take turns from the front, so a nearer one wins if only one of two can be held.
fn with_usual_constraints(ruled: [Constraint], owners: [Tag]) -> List<Constraint> {
  claim if can_be_sorted(ruled) { can_be_sorted(result) }
  claim never panics
  claim terminates
  claim every constraint in ruled { result.has(constraint) }
  claim every constraint in result { ruled.has(constraint) or is_usual(constraint, owners) }
  claim every constraint: Constraint {
    if is_usual(constraint, owners) { is_settled(constraint, result) }
  }

  var constraints: List<Constraint> = ruled
  for over in reverse 0..owners.size {
    invariant every constraint: Constraint {
      if is_usual(constraint, owners) and constraint.over > over {
        is_settled(constraint, constraints)
      }
    }

    invariant if can_be_sorted(ruled) { can_be_sorted(constraints) }

    forced_over = layers_over(over, constraints)
    spec earlier = constraints
    for under in 0..over {
      invariant if can_be_sorted(ruled) { can_be_sorted(constraints) }
      invariant is_closed(forced_over, constraints)
      invariant every constraint in earlier { constraints.has(constraint) }
      invariant every constraint: Constraint {
        if is_usual(constraint, owners) and constraint.over == over and constraint.under < under {
          constraints.has(constraint) or forced_over.has(constraint.under)
        }
      }

      if owners[under] == owners[over] and not forced_over.has(under) {
        spec without = constraints
        constraints.push(Constraint { under, over })
        proof a_constraint_that_makes_no_loop(
          without,
          constraints,
          Constraint { under, over },
          forced_over,
        )
      }
    }
  }

  constraints
}

// Whether `constraint` is one of `constraints`, or else no order can keep it along with them.
spec fn is_settled(constraint: Constraint, constraints: [Constraint]) -> Bool {
  constraints.has(constraint) or every order: List<Size> {
    if obeys(order, constraints) { not is_behind(order, constraint.under, constraint.over) }
  }
}

// Returns `bottom`, and each layer that a chain of constraints puts over it.
fn layers_over(bottom: Size, constraints: [Constraint]) -> Set<Size> {
  claim every order: List<Size> {
    if obeys(order, constraints) {
      every layer in result { not is_behind(order, layer, bottom) }
    }
  }

  claim result.has(bottom) and is_closed(result, constraints)
  claim never panics
  claim terminates

  var reached = Set.of([bottom])
  loop {
    decreases constraints.count(constraint => not reached.has(constraint.over))

    known = reached.size
    spec earlier = reached
    for done, constraint in constraints {
      invariant reached.size >= known and every layer in earlier { reached.has(layer) }
      invariant if reached.size == known {
        identical(reached, earlier) and is_closed(earlier, constraints[..done])
      } else {
        any other in constraints { reached.has(other.over) and not earlier.has(other.over) }
      }

      if reached.has(constraint.under) { reached.add(constraint.over) }
    }

    if reached.size == known { return reached }
  }
}

// Draws, each time, the first layer that has nothing left to go under it.
fn sort_layers(count: Size, constraints: [Constraint]) -> List<Size> {
  proved require can_be_sorted(constraints)
  claim never panics
  claim terminates
  claim result.size == count and every layer in 0..count { result.has(layer) }
  claim is_permutation(result, range_list(0, count))
  claim if every constraint in constraints { constraint.under < constraint.over } {
    result == range_list(0, count)
  }

  claim every constraint in constraints { keeps(result, constraint.under, constraint.over) }
  claim every constraint: Constraint {
    if constraint.under < count
        and constraint.over < count
        and keeps(result, constraint.under, constraint.over) {
      is_behind(result, constraint.under, constraint.over)
    }
  }

  var waiting: List<Size> = List.filled_by(count, layer => layer)
  var order = List<Size>()
  while not waiting.is_empty() {
    invariant every layer in 0..count { order.has(layer) or waiting.has(layer) }
    invariant is_permutation(order + waiting, range_list(0, count))
    invariant if every constraint in constraints { constraint.under < constraint.over } {
      order + waiting == range_list(0, count)
    }

    // Once a layer is drawn, nothing that belongs under it is still waiting.
    invariant every constraint in constraints {
      if order.has(constraint.over) { not waiting.has(constraint.under) }
    }

    at = waiting.find_where(layer => not is_held_up(layer, constraints, waiting))
      else panic("constraints that have no loop always leave a layer free")
    order.push(waiting.remove(at))
  }

  order
}

fn is_held_up(layer: Size, constraints: [Constraint], waiting: [Size]) -> Bool {
  constraints.any(constraint => constraint.over == layer and waiting.has(constraint.under))
}
