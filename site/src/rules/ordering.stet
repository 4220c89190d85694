// Puts numbered layers in a drawing order. Their numbers give the usual order, which holds except
// where a link says otherwise.
import ./loops { Link, find_loops, is_in_a_loop, is_loop, is_named }

// `order` runs from back to front. It means nothing among the layers of a loop.
pub data Ordering { order: List<Size>, loops: List<List<Link>> }

pub spec fn keeps(order: [Size], link: Link) -> Bool {
  every later in 0..order.size {
    every earlier in 0..=later {
      not (order[earlier] == link.over and order[later] == link.under)
    }
  }
}

pub fn arrange(count: Size, links: [Link]) -> Ordering {
  // No layer is lost or drawn twice.
  claim result.order.size == count and every layer in 0..count { result.order.has(layer) }

  // No rule is broken in silence.
  claim every link in links { keeps(result.order, link) or is_named(link, result.loops) }

  // No rule wins a contradiction in silence, either.
  claim every link in links {
    if is_in_a_loop(link, links) { is_named(link, result.loops) }
  }

  // There are no false alarms.
  claim every found in result.loops { is_loop(found, links) }

  found = find_loops(links)
  undisputed = links.filter(link => not is_named(link, found))
  Ordering { order: sort_layers(count, undisputed), loops: found }
}

// Draws, each time, the first layer that has nothing left to go under it.
fn sort_layers(count: Size, links: [Link]) -> List<Size> {
  claim result.size == count and every layer in 0..count { result.has(layer) }
  claim every link in links { keeps(result, link) }

  var waiting: List<Size> = List.filled_by(count, layer => layer)
  var order = List<Size>()
  while not waiting.is_empty() {
    invariant every layer in 0..count { order.has(layer) or waiting.has(layer) }

    // Once a layer is drawn, nothing that belongs under it is still waiting.
    invariant every link in links {
      if order.has(link.over) { not waiting.has(link.under) }
    }

    at = waiting.find_where(layer => not is_held_up(layer, links, waiting))
      else panic("links that have no loop always leave a layer free")
    order.push(waiting.remove(at))
  }

  order
}

fn is_held_up(layer: Size, links: [Link], waiting: [Size]) -> Bool {
  links.any(link => link.over == layer and waiting.has(link.under))
}
