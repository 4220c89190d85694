// Puts numbered layers in a drawing order. Their numbers give the usual order, which holds except
// where a link says otherwise.
import ./loops { Link, find_loops, is_in_a_loop, is_loop, is_named }
import ./outfit { Tag }

// `order` runs from back to front. It means nothing among the layers of a loop.
pub data Ordering { order: List<Size>, loops: List<List<Link>> }

pub spec fn keeps(order: [Size], link: Link) -> Bool {
  every later in 0..order.size {
    every earlier in 0..=later {
      not (order[earlier] == link.over and order[later] == link.under)
    }
  }
}

spec fn is_behind(order: [Size], under: Size, over: Size) -> Bool {
  (order.find(under) else order.size) < (order.find(over) else order.size)
}

// Whether any two layers of one item that have their usual order in `other` have it in `order` too.
spec fn is_as_usual_as(order: [Size], other: [Size], owners: [Tag]) -> Bool {
  every over in 0..owners.size {
    every under in 0..over {
      if owners[under] == owners[over] and is_behind(other, under, over) {
        is_behind(order, under, over)
      }
    }
  }
}

// `owners` has the item that each layer belongs to.
pub fn arrange(owners: [Tag], links: [Link]) -> Ordering {
  // No layer is lost or drawn twice.
  claim result.order.size == owners.size
  claim every layer in 0..owners.size { result.order.has(layer) }

  // No rule is broken in silence.
  claim every link in links { keeps(result.order, link) or is_named(link, result.loops) }

  // No rule wins a contradiction in silence, either.
  claim every link in links {
    if is_in_a_loop(link, links) { is_named(link, result.loops) }
  }

  // There are no false alarms.
  claim every found in result.loops { is_loop(found, links) }

  // No item covers its own layers needlessly. Any other order that puts two of them back has to
  // break a rule, or turn two others round.
  claim every other: List<Size> {
    is_allowed = every link in links {
      is_named(link, result.loops) or is_behind(other, link.under, link.over)
    }

    if is_allowed and is_as_usual_as(other, result.order, owners) {
      is_as_usual_as(result.order, other, owners)
    }
  }

  found = find_loops(links)
  undisputed = links.filter(link => not is_named(link, found))
  Ordering { order: sort_layers(owners.size, undisputed), loops: found }
}

// Draws, each time, the first layer that has nothing left to go under it.
fn sort_layers(count: Size, links: [Link]) -> List<Size> {
  claim result.size == count and every layer in 0..count { result.has(layer) }
  claim every link in links { keeps(result, link) }

  var waiting: List<Size> = List.filled_by(count, layer => layer)
  var order = List<Size>()
  while not waiting.is_empty() {
    invariant every layer in 0..count { order.has(layer) or waiting.has(layer) }

    // Once a layer is drawn, nothing that belongs under it is still waiting.
    invariant every link in links {
      if order.has(link.over) { not waiting.has(link.under) }
    }

    at = waiting.find_where(layer => not is_held_up(layer, links, waiting))
      else panic("links that have no loop always leave a layer free")
    order.push(waiting.remove(at))
  }

  order
}

fn is_held_up(layer: Size, links: [Link], waiting: [Size]) -> Bool {
  links.any(link => link.over == layer and waiting.has(link.under))
}
