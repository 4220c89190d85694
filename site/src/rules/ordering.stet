// Puts numbered layers in a drawing order. Their numbers give the usual order, which holds except
// where a link says otherwise. To make room for a link, layers of different items change places
// sooner than layers of one item do.
import ./loops { Link, cuts_off, find_loops, has_no_way_back, is_in_a_loop, is_loop, is_named }
import ./outfit { Tag }

part proofs/ordering

// `order` runs from back to front. It means nothing among the layers of a loop.
pub data Ordering { order: List<Size>, loops: List<List<Link>> }

// The layer `under` is to be drawn before the layer `over`, for a rule's sake or for their item's.
data Pair { under: Size, over: Size }

pub spec fn keeps(order: [Size], under: Size, over: Size) -> Bool {
  every later in 0..order.size {
    every earlier in 0..=later { not (order[earlier] == over and order[later] == under) }
  }
}

pub spec fn is_behind(order: [Size], under: Size, over: Size) -> Bool {
  (order.find(under) else order.size) < (order.find(over) else order.size)
}

spec fn obeys(order: [Size], pairs: [Pair]) -> Bool {
  every pair in pairs { is_behind(order, pair.under, pair.over) }
}

// Whether these are two layers of one item, in their usual order.
spec fn is_usual(pair: Pair, owners: [Tag]) -> Bool {
  pair.under < pair.over < owners.size and owners[pair.under] == owners[pair.over]
}

// Whether any two layers of one item that have their usual order in `other` have it in `order` too.
pub spec fn is_as_usual_as(order: [Size], other: [Size], owners: [Tag]) -> Bool {
  every pair: Pair {
    if is_usual(pair, owners) and is_behind(other, pair.under, pair.over) {
      is_behind(order, pair.under, pair.over)
    }
  }
}

// Whether every group of layers has one that can be drawn before the rest.
spec fn can_be_sorted(pairs: [Pair]) -> Bool {
  every group: List<Size> { group.is_empty() or has_a_bottom(group, pairs) }
}

spec fn has_a_bottom(group: [Size], pairs: [Pair]) -> Bool {
  any layer in group { not is_held_up(layer, pairs, group) }
}

spec fn is_closed(above: Set<Size>, pairs: [Pair]) -> Bool {
  every pair in pairs {
    if above.has(pair.under) { above.has(pair.over) }
  }
}

// `owners` has the item that each layer belongs to.
pub fn arrange(owners: [Tag], links: [Link]) -> Ordering {
  // No layer is lost or drawn twice.
  claim result.order.size == owners.size
  claim every layer in 0..owners.size { result.order.has(layer) }
  claim is_permutation(result.order, range_list(0, owners.size))

  // No rule is broken in silence.
  claim every link in links {
    keeps(result.order, link.under, link.over) or is_named(link, result.loops)
  }

  // No rule wins a contradiction in silence, either.
  claim every link in links {
    if is_in_a_loop(link, links) { is_named(link, result.loops) }
  }

  claim every link in links { is_named(link, result.loops) or has_no_way_back(link, links) }

  // There are no false alarms.
  claim every found in result.loops { is_loop(found, links) }

  // No item covers its own layers needlessly. Any other order that puts two of them back has to
  // break a rule, or turn two others round.
  claim every other: List<Size> {
    is_allowed = every link in links {
      is_named(link, result.loops) or is_behind(other, link.under, link.over)
    }

    if is_allowed and is_as_usual_as(other, result.order, owners) {
      is_as_usual_as(result.order, other, owners)
    }
  }

  // Nothing moves unless a rule is against the usual order.
  claim if every link in links { link.under < link.over } {
    result.order == range_list(0, owners.size)
  }

  // Whatever the rules say, there's an answer.
  claim never panics
  claim terminates

  found = find_loops(links)
  undisputed = links.filter(link => not is_named(link, found))
  ruled = undisputed.map(link => Pair { under: link.under, over: link.over })
  prove every group: List<Size> { group.is_empty() or has_a_bottom(group, ruled) } by {
    undisputed_links_leave_a_bottom(group, ruled, undisputed, links)
  }

  // Most lists need no more than this, and Check wardrobe makes thousands of them.
  order = sort_layers(owners.size, ruled)
  if not turns_an_item_round(order, owners) { return Ordering { order, loops: found } }

  pairs = with_usual_pairs(ruled, owners)
  Ordering { order: sort_layers(owners.size, pairs), loops: found }
}

fn turns_an_item_round(order: [Size], owners: [Tag]) -> Bool {
  claim result or every pair: Pair {
    if is_usual(pair, owners) { keeps(order, pair.under, pair.over) }
  }

  for at, layer in order {
    if order[..at].any(behind => behind > layer and owners[behind] == owners[layer]) { return true }
  }

  false
}

// Holds each layer over those of its own item that it usually covers, wherever that makes no loop.
// The layers take turns from the front, so a nearer one wins if only one of two can be held.
fn with_usual_pairs(ruled: [Pair], owners: [Tag]) -> List<Pair> {
  claim if can_be_sorted(ruled) { can_be_sorted(result) }
  claim never panics
  claim terminates
  claim every pair in ruled { result.has(pair) }
  claim every pair in result { ruled.has(pair) or is_usual(pair, owners) }
  claim every pair: Pair {
    if is_usual(pair, owners) { is_settled(pair, result) }
  }

  var pairs: List<Pair> = ruled
  for over in reverse 0..owners.size {
    invariant every pair: Pair {
      if is_usual(pair, owners) and pair.over > over { is_settled(pair, pairs) }
    }

    invariant if can_be_sorted(ruled) { can_be_sorted(pairs) }

    forced_over = layers_over(over, pairs)
    spec earlier = pairs
    for under in 0..over {
      invariant if can_be_sorted(ruled) { can_be_sorted(pairs) }
      invariant is_closed(forced_over, pairs)
      invariant every pair in earlier { pairs.has(pair) }
      invariant every pair: Pair {
        if is_usual(pair, owners) and pair.over == over and pair.under < under {
          pairs.has(pair) or forced_over.has(pair.under)
        }
      }

      if owners[under] == owners[over] and not forced_over.has(under) {
        spec without = pairs
        pairs.push(Pair { under, over })
        proof a_pair_that_makes_no_loop(without, pairs, Pair { under, over }, forced_over)
      }
    }
  }

  pairs
}

// Whether `pair` is one of `pairs`, or else no order can keep it along with them.
spec fn is_settled(pair: Pair, pairs: [Pair]) -> Bool {
  pairs.has(pair) or every order: List<Size> {
    if obeys(order, pairs) { not is_behind(order, pair.under, pair.over) }
  }
}

// Returns `bottom`, and each layer that a chain of pairs puts over it.
fn layers_over(bottom: Size, pairs: [Pair]) -> Set<Size> {
  claim every order: List<Size> {
    if obeys(order, pairs) {
      every layer in result { not is_behind(order, layer, bottom) }
    }
  }

  claim result.has(bottom) and is_closed(result, pairs)
  claim never panics
  claim terminates

  var reached = Set.of([bottom])
  loop {
    decreases pairs.count(pair => not reached.has(pair.over))

    known = reached.size
    spec earlier = reached
    for done, pair in pairs {
      invariant reached.size >= known and every layer in earlier { reached.has(layer) }
      invariant if reached.size == known {
        identical(reached, earlier) and is_closed(earlier, pairs[..done])
      } else {
        any other in pairs { reached.has(other.over) and not earlier.has(other.over) }
      }

      if reached.has(pair.under) { reached.add(pair.over) }
    }

    if reached.size == known { return reached }
  }
}

// Draws, each time, the first layer that has nothing left to go under it.
fn sort_layers(count: Size, pairs: [Pair]) -> List<Size> {
  proved require can_be_sorted(pairs)
  claim never panics
  claim terminates
  claim result.size == count and every layer in 0..count { result.has(layer) }
  claim is_permutation(result, range_list(0, count))
  claim if every pair in pairs { pair.under < pair.over } { result == range_list(0, count) }
  claim every pair in pairs { keeps(result, pair.under, pair.over) }
  claim every pair: Pair {
    if pair.under < count and pair.over < count and keeps(result, pair.under, pair.over) {
      is_behind(result, pair.under, pair.over)
    }
  }

  var waiting: List<Size> = List.filled_by(count, layer => layer)
  var order = List<Size>()
  while not waiting.is_empty() {
    invariant every layer in 0..count { order.has(layer) or waiting.has(layer) }
    invariant is_permutation(order + waiting, range_list(0, count))
    invariant if every pair in pairs { pair.under < pair.over } {
      order + waiting == range_list(0, count)
    }

    // Once a layer is drawn, nothing that belongs under it is still waiting.
    invariant every pair in pairs {
      if order.has(pair.over) { not waiting.has(pair.under) }
    }

    at = waiting.find_where(layer => not is_held_up(layer, pairs, waiting))
      else panic("pairs that have no loop always leave a layer free")
    order.push(waiting.remove(at))
  }

  order
}

fn is_held_up(layer: Size, pairs: [Pair], waiting: [Size]) -> Bool {
  pairs.any(pair => pair.over == layer and waiting.has(pair.under))
}
